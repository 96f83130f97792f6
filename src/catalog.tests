fn bedroom() -> Catalog {
  Catalog {
    items: Set.of<Name>(["queen", "twin", "pillow"]),
    bundles: Map.of_pairs([
      ("queen-set", Map.of_pairs([("queen", 1), ("pillow", 2)])),
      ("twin-set", Map.of_pairs([("twin", 1), ("pillow", 1)])),
    ]),
  }
}

test "an item that's in two bundles and also ordered alone is counted in all three" {
  basket: Basket = Map.of_pairs([("queen-set", 2), ("pillow", 1), ("twin-set", 3)])
  expect bedroom().needs(basket) == Map.of_pairs([("queen", 2), ("twin", 3), ("pillow", 8)])
}

test "a product that isn't sold is refused" {
  expect bedroom().needs(Map.of_pairs([("queen", 1), ("king", 1)])) fails :unknown_product
}
