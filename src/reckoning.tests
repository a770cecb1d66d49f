import ./band { Band }
import ./deal { Grief }
import ./repast { confession_in }
import ./sample {
  AnyDeal, Step, owed_passes, pass_until, take_steps, unwrapped, walk_after, walk_of, walk_with,
}
import ./walk { Walk }

test "every false bid is listed under its owner, with a reason" (
  drawn: AnyDeal,
  corner: Corner,
  number: u32,
) {
  deal = drawn.deal()
  var walk = Walk(deal)
  pass_until(edit walk, corner)
  repast = tell(walk.call(), number)
  for at, who in deal.griefs.band.members {
    grief = deal.griefs.musicians[at]
    var listed = ""
    for walked, round in walk.rounds() {
      (said, needed) = (round.bids[at].blocks, max(grief - walked - 1, 0))
      if said != needed {
        listed += "    At corner {walked + 1}, said {said} and needed {needed}.\n"
      }
    }

    title = "{who.called} was ready at corner {grief}"
    if listed.is_empty() {
      expect confession_in(repast, :musician(who)) == "{title}, and never told a lie."
    } else {
      expect confession_in(repast, :musician(who)).starts_with("{title}.\n{listed}  \"")
    }
  }
}

test "the leader's raises are owned up to as well" {
  (grief, expected) = each(
    (4, "said 5 and needed 3.\n  You asked for more"),
    (6, "You were ready at corner 6, and never told a lie."),
    (8, "said 5 and needed 7.\n  You asked for less"),
  )

  var walk = walk_with(leader: grief)
  walk.raise(5)
  pass_until(edit walk, 6)
  expect tell(walk.call(), 0).contains(expected)
}

// Words from each of a musician's three reasons, which fit that musician's habit and nobody else's.
table habit_words(who: Musician) -> [Text; 3] {
  :cleo    => ["your blocks on top of mine", "added yours to mine", "counted you in with me"]
  :royal   => [
    "the most, so I took two off, or as near as I could. The",
    "If not, I took two off, or as near as I could. My",
    "So I took two off, or as near as I could, sooner",
  ]
  :junie   => ["whatever the last person said", "if I said it too", "said what the last person said"]
  :odile   => ["asked for one more. They", "one more for lagniappe", "took your number and added his"]
  :desmond => ["counted two for every block", "taking off two a block", "counted down double"]
  :tasha   => ["one of us would walk alone", "how far apart you and me", "bid the gap between us"]
  :yvette  => ["what they really needed", "the one just ahead of me", "for the one before me"]
  :alcide  => ["I said none, unless", "until the leader makes room", "that you hadn't offered"]
}

test "each musician's lies come with a reason of their own" {
  (number, band) = (each(0..6), each(Band.all))
  var walk = walk_of(band, 5, [3, 6, 2, 4, 5])  // With these griefs, everyone has a lie to tell.
  pass_until(edit walk, 6)
  repast = tell(walk.call(), u32(number))
  for who in band.members {
    section = unwrapped(confession_in(repast, :musician(who)))
    expect section.starts_with("{who.called} was ready") and section.ends_with("\"")
    for other in Musician.all {
      for choice, words in habit_words(other) {
        expect section.contains(words) == (other == who and choice == number % 3)
      }
    }
  }
}

// Whether doing what the reason says would give this bid.
fn does_explain(reason: Str, who: Musician, lie: Lie, griefs: Griefs) -> Bool {
  (grief, yours) = (griefs.of(:musician(who)), max(griefs.leader - lie.corner, 0))
  match who {
    :cleo => lie.said == lie.needed + yours
    :royal if reason.contains("or as near as I could") => lie.said == max(lie.needed - 2, 0)
    :royal => lie.said == lie.needed - 2
    :odile => lie.said == yours + 1
    :desmond => lie.said == max(grief - 1 - 2 * (lie.corner - 1), 0)  // A countdown ends at none.
    :tasha => lie.said == (grief - griefs.leader).abs()
    :alcide => lie.said == 0
    :junie | :yvette => true  // They go by a neighbor's number, which their list doesn't show.
  }
}

test "no reason contradicts a lie that's listed above it" (drawn: AnyDeal, steps: List<Step>) {
  var walk = walk_after(drawn.deal(), steps)
  pass_until(edit walk, last_corner)
  for who in drawn.griefs.band.members {
    for lie in lies_of(:musician(who), walk.call()) {
      for reason in reasons_of(who).split_text("\n\n") {
        expect does_explain(unwrapped(reason), who, lie, drawn.griefs)
      }
    }
  }
}

test "the repast has a heading, the five by seat, you and the right corner, and no more" (
  drawn: AnyDeal,
  steps: List<Step>,
  number: u32,
) {
  deal = drawn.deal()
  var walk = walk_after(deal, steps)
  take_steps(edit walk, owed_passes(walk))
  repast = tell(walk.call(), number)
  right_corner = max(deal.griefs.leader, deal.griefs.musicians.max() else 0)
  var sections = deal.griefs.band.members.map(who => confession_in(repast, :musician(who)))
  sections.push(confession_in(repast, :leader))
  sections.push("The corner to call was {right_corner}. You called at {walk.round.corner}.")
  expect repast == heading("What everybody needed") + sections.join("\n\n") + "\n\n"
}

test "after any walk, your raises are owned up to" (
  drawn: AnyDeal,
  steps: List<Step>,
  number: u32,
) {
  deal = drawn.deal()
  var walk = walk_after(deal, steps)
  take_steps(edit walk, owed_passes(walk))
  yours = confession_in(tell(walk.call(), number), :leader)

  var listed = "", was_high = false, was_low = false
  for walked, round in walk.rounds() {
    said = round.raised else continue
    needed = max(deal.griefs.leader - walked - 1, 0)
    if said != needed {
      listed += "    At corner {walked + 1}, said {said} and needed {needed}.\n"
    }

    if said > needed { was_high = true }
    if said < needed { was_low = true }
  }

  title = "You were ready at corner {deal.griefs.leader}"
  if listed.is_empty() {
    expect yours == "{title}, and never told a lie."
  } else {
    expect yours.starts_with("{title}.\n{listed}  You asked for ")
    expect unwrapped(yours).contains("more than you needed so that nobody else") == was_high
    expect unwrapped(yours).contains("less than you needed because you had his horn") == was_low
  }
}

test "a leader who asked for too little and then too much hears both reasons" {
  var walk = walk_with(leader: 8, desmond: 2)
  walk.raise(2)
  pass_until(edit walk, 7)
  walk.raise(3)
  pass_until(edit walk, 10)
  text = unwrapped(tell(walk.call(), 0))
  expect text.contains("At corner 1, said 2 and needed 7. At corner 7, said 3 and needed 1.")
  expect text.contains("You asked for more") and text.contains("You asked for less")
}

test "Miss Odile says whether your guess was early, right or late" {
  guess: Corner = each(1..=10)
  leader: Grief = each(2..=8)
  reply = judge(guess, Griefs { band: :regulars, leader, musicians: [4, 5, 6, 7, 8] })
  expect reply.contains("You needed longer") == (guess < leader)
  expect reply.contains("That's the one") == (guess == leader)
  expect reply.contains("Sooner than that") == (guess > leader)
}
