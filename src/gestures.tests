import ./prose

test "a tell is described when it's shown, and at no other time" (choice: u8, shows_tell: Bool) {
  bid = Bid { blocks: 1, shows_tell }
  expect describe(:royal, bid, choice).contains("polish") == shows_tell
  expect describe(:junie, bid, choice).contains("handkerchief") == shows_tell
  expect describe(:cleo, bid, choice).contains("your shoulder") == shows_tell
  expect describe(:tasha, bid, choice).contains("takes your arm") == shows_tell
  expect describe(:alcide, bid, choice).contains("strums") == shows_tell
}

test "no idle gesture could be taken for anyone's tell" {
  gestures = idle(each(Musician.all)).lower_ascii()
  expect not ["polish", "handkerchief", "shoulder", "arm", "strum", "chord"].any(
    tell => gestures.contains(tell)
  )
}

// street.bid_line puts an indent of 2, a name in 21, a bid in 2 and a gap of 2 before the gesture.
const room_for_gesture = prose.width - (2 + 21 + 2 + 2)

// A tell that was split over two lines would be easy to miss.
test "every gesture fits on its bid's line" {
  who = each(Musician.all)
  expect idle(who).lines().all(gesture => gesture.size <= room_for_gesture)
  if tell_of(who) is some(tell) {
    expect tell.gestures.lines().all(gesture => gesture.size <= room_for_gesture)
  }
}
