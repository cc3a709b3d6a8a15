// Makes texts for the tests that try every small case.

// Every text of up to this many parts.
pub fn texts_of(parts: [Text], count: Int) -> List<Text> {
  if count == 0 { return [""] }
  [""] + texts_of(parts, count - 1).flat_map(rest => parts.map(first => first + rest))
}
