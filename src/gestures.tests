test "a tell is described when it's shown, and at no other time" (turn: u8, shows_tell: Bool) {
  bid = Bid { blocks: 1, shows_tell }
  expect describe(:royal, bid, turn).contains("polish") == shows_tell
  expect describe(:junie, bid, turn).contains("handkerchief") == shows_tell
  expect describe(:cleo, bid, turn).contains("your shoulder") == shows_tell
}
