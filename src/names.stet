// Names and amounts. Each one's range is part of its type, so it's checked once, where it's read.

// Names an item, a bundle, a warehouse, a depot, an order or a request.
pub type Name = Text where is_name(it), "must be 1 to 64 letters, digits or any of - _ . :"

// How many units a shelf or a batch has.
pub type Units = Int where 0 <= it <= 1_000_000_000

// How many of a product are in a basket, or of an item in a bundle.
pub type Quantity = Int where 1 <= it <= 9_999

fn is_name(text: Str) -> Bool {
  1 <= text.size <= 64
    and text.bytes.all(c => c is 'a'..='z' | 'A'..='Z' | '0'..='9' | '-' | '_' | '.' | ':')
}
