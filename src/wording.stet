// Joins phrases as a sentence would, as in "a, b or c".
pub fn listed(phrases: [Text], conjunction: Str) -> Text {
  if phrases.size <= 1 { return phrases.join("") }
  "{phrases[..phrases.size - 1].join(", ")} {conjunction} {phrases[phrases.size - 1]}"
}

expect listed(["a"], "or") == "a"
expect listed(["a", "b", "c"], "or") == "a, b or c"
