// Who may send which requests. Every request carries a token, even a quote. A sender's address can
// be forged, so a server that answered strangers could be used to flood someone else.
import sha256
import server/config

pub type Role = storefront | warehouse

// Holds only the tokens' hashes.
pub type Tokens { storefront: [u8; 32], warehouse: [u8; 32] }
  claim @storefront != @warehouse

pub fn tokens_from_env() -> Tokens {
  storefront = config.secret_hash("STOREFRONT_TOKEN")
  warehouse = config.secret_hash("WAREHOUSE_TOKEN")
  if storefront == warehouse {
    fail config.invalid("WAREHOUSE_TOKEN", "it must differ from STOREFRONT_TOKEN")
  }

  Tokens { storefront, warehouse }
}

pub fn Tokens.grants(self, role: Role, token: Str) -> Bool {
  expected = match role {
    :storefront => @storefront
    :warehouse => @warehouse
  }

  sha256.constant_time_eq(sha256.sha256(token), expected)
}

pub fn Tokens.is_known(self, token: Str) -> Bool { Role.all.any(role => @grants(role, token)) }

pub proof fn no_token_has_both_roles(tokens: Tokens, token: Str) {
  claim not (tokens.grants(:storefront, token) and tokens.grants(:warehouse, token))
}
