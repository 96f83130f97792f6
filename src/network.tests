const example: Str = embed "../example/network.json"

fn edited(from: Str, to: Str) -> Network {
  expect example.contains(from)
  Network(json.decode_strict<NetworkFile>(example.replace(from, to)))
}

test "the longest postal prefix chooses the depot" {
  network = edited(`"946"`, `"e1 "`)
  expect network.depot_for("94501") == "oakland"
  expect network.depot_for(" 94558-1234") == "napa"
  expect network.depot_for("e1 6an") == "oakland"
  for outside in ["E14 5AB", "94", "10001", " ", "é"] { expect network.depot_for(outside) is none }
}

test "a network that contradicts itself is refused" {
  for (from, to, reason) in [
    (`"twin-set"`, `"twin"`, "both an item and a bundle"),
    (`{"twin": 1, "pillow": 1}`, `{}`, "is empty"),
    (`{"twin": 1, `, `{"queen-set": 1, `, "isn't an item"),
    (`"from": "dallas"`, `"from": "waco"`, "isn't a warehouse"),
    (`"from": "dallas"`, `"from": "reno"`, "twice"),
    (`"94559"`, `"941"`, "listed twice"),
  ] {
    expect edited(from, to) fails Mistake { message } and "{message}".contains(reason)
  }
}

test "a time zone, a weekday or a transit time that can't be right is refused" {
  for (from, to) in [("Chicago", "Waco"), (`"sat"`, `"saturday"`), (`days": 5`, `days": 0`)] {
    expect edited(from, to) fails json.Error { .. }
  }
}
