import ./sample { AnyDeal, Step, band_with, pass_until, unwrapped, walk_after, walk_of, walk_with }

test "a corner shows each bid in the order it was made" {
  var walk = walk_with()
  walk.raise(5)
  expect corner(walk.view(), 0).lines()[5..11] == [
    "  You, cornet           4  Your raise still stands.",
    "  Cleo, trombone        1  She works her slide out and back.",
    "  Royal, tuba           4  He touches his cap to a lady in a doorway.",
    "  Junie, drum           4  He rolls one stick between his fingers.",
    "  Miss Odile, clarinet  0  \"And I won't be argued with.\"",
    "  Desmond, sax          3  He says it to his shoes.",
  ]
}

test "the prompt offers only what's allowed" {
  var walk = walk_with()
  expect prompt(walk.view())
    == "Your move: pass, raise N (5 to 9), ask NAME (3 left), call, or help.\n"
  walk.raise(9)
  _ = walk.challenge(:cleo)
  expect prompt(walk.view()) == "Your move: pass, or help.\n"
  pass_until(edit walk, 10)
  expect prompt(walk.view()) == "Your move: ask NAME (2 left), call, or help.\n"
}

test "when only one raise fits, it's offered alone" {
  var walk = walk_with()
  walk.raise(8)
  expect prompt(walk.view()) == "Your move: pass, raise 8, ask NAME (3 left), or help.\n"
  expect raise_range(walk.round).ends_with("only 'raise 8'.")
}

test "a quiet word is answered with the true number" (who: Musician) {
  expect truth(who, walk_of(band_with(who)).round, 3).contains("\"Three,")
  expect truth(:desmond, walk_with().round, 4).contains("\"Four, same as I said.\"")
}

// Nothing else may be said here, since a hint at the leader's grief could hide in it.
test "a corner shows the place, the crowd and each bid with its gesture, and nothing more" (
  drawn: AnyDeal,
  steps: List<Step>,
  wording: Wording,
) {
  deal = drawn.deal()
  view = walk_after(deal, steps).view()
  round = view.round
  place = route[round.corner - 1]
  var expected = "Corner {round.corner} of 10: {place.name} {place.sight}"
  if view.is_crowd_leaving {
    expected += " Behind you, people have begun to slip away home."
  }

  if round.promised == 0 {
    expected += " You, cornet 0 You have walked what you asked for."
  }

  if round.blocks_owed() > 0 {
    expected += " You, cornet {round.blocks_owed()} Your raise still stands."
  }

  for seat in round.order {
    (who, bid) = (deal.griefs.band.members[seat], round.bids[seat])
    gesture = gestures.describe(who, bid, wording + round.corner)
    expected += " {who.called}, {who.instrument} {bid.blocks} {gesture}"
  }

  expect corner(view, wording).words().filter(word => not word.starts_with("--")).join(" ")
    == expected
}

test "a quiet word gets the true number and no other, and owns up to a fib" {
  (who, admission) = each(
    (Musician.cleo, "Never mind who the rest was for"),
    (Musician.royal, "The polishing stops"),
    (Musician.junie, "we could say our own"),
    (Musician.odile, "if you mean me"),
    (Musician.desmond, "don't hold them up"),
    (Musician.tasha, "just mine, all by itself"),
    (Musician.yvette, "Nobody ever asks the nurse"),
    (Musician.alcide, "never have asked for it"),
  )

  words = ["None", "One", "Two", "Three", "Four", "Five", "Six", "Seven"]
  round = walk_of(band_with(who)).round
  for need, word in words {
    text = unwrapped(truth(who, round, need))
    is_fib = round.bid_of(who).blocks != need
    expect text.starts_with("You fall in beside {who.called}.")
    expect words.filter(number => text.contains(number)) == [word]
    expect text.contains(admission) == is_fib and text.contains("same as I said") != is_fib
  }
}

test "a refusal gives its own reason" {
  var walk = walk_with()
  walk.raise(5)
  (refusal, reason) = each(
    (Refusal.at_the_gate, "There's no more street."),
    (Refusal.raise_too_small, "you can say 'raise 5', up to 'raise 8'."),
    (Refusal.raise_past_the_gate, "you can say 'raise 5', up to 'raise 8'."),
    (Refusal.blocks_owed, "still owe four slow blocks."),
    (Refusal.absent(:tasha), "Tasha isn't walking today."),
    (Refusal.no_words_left, "no quiet words left."),
    (Refusal.word_spent_here, "one quiet word at a corner."),
    (Refusal.crowd_leaving, "There's no calling them back now."),
    (Refusal.came_by_raise, "You raised to get here, and a leader's word is good."),
    (Refusal.at_the_start, "You haven't walked a block yet."),
  )

  expect unwrapped(refused(refusal, walk.round)).contains(reason)
}
