// Puts words together for the history and the page.

// Says "A", "A, and B" or "A, B, and C".
pub fn joined(items: [Text]) -> Text {
  require not items.is_empty()

  last = items.size - 1
  if last == 0 { items[0] } else { "{items[..last].join(", ")}, and {items[last]}" }
}

test joined {
  ["A"]           => "A"
  ["A", "B"]      => "A, and B"
  ["A", "B", "C"] => "A, B, and C"
}
