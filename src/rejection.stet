// Why a request was rejected. The client gets the case's name and its message.
pub table Rejection | message: Str {
  stale_version     | "the shelf has changed since that version, so read it again"
}
