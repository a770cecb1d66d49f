import ./sample { walk_with }

test "the table has each bid, tell and truth so far" {
  var walk = walk_with()
  _ = walk.challenge(:cleo)
  walk.raise(5)
  expect table_of(walk.rounds()).lines() == [
    "  Corner       1    2",
    "  You               4",
    "  Cleo         6*   1",
    "  Royal        5    4",
    "  Junie        5    4",
    "  Miss Odile   5    0",
    "  Desmond      4    3",
    "",
    "  * Cleo at your shoulder, Royal polishing, or Junie at his handkerchief.",
    "  At corner 1, Cleo truly needed 2.",
    "",
  ]
}
