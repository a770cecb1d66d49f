test "a tell is described when it's shown, and at no other time" (turn: u8, shows_tell: Bool) {
  bid = Bid { blocks: 1, shows_tell }
  expect describe(:royal, bid, turn).contains("polish") == shows_tell
  expect describe(:junie, bid, turn).contains("handkerchief") == shows_tell
  expect describe(:cleo, bid, turn).contains("your shoulder") == shows_tell
  expect describe(:tasha, bid, turn).contains("takes your arm") == shows_tell
  expect describe(:alcide, bid, turn).contains("strums") == shows_tell
}

test "no idle gesture could be taken for anyone's tell" {
  gestures = idle(each(Musician.all)).lower_ascii()
  expect not ["polish", "handkerchief", "shoulder", "arm", "strum", "chord"].any(
    tell => gestures.contains(tell)
  )
}

// A tell that was split over two lines would be easy to miss.
test "every gesture fits on its bid's line" {
  who = each(Musician.all)
  expect idle(who).lines().all(gesture => gesture.size <= 51)
  if tell_of(who) is some(tell) {
    expect tell.gestures.lines().all(gesture => gesture.size <= 51)
  }
}
