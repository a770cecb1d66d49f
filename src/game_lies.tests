// Which lies are owned up to at the repast, above all when you've gone back.
import ./band { Musician, Seat, last_corner }
import ./game { Game, bid_line, game_on, play, verdict_in, walk_in, walk_what_is_owed }
import ./repast { confession_in, lies_in }
import ./sample { AnyDeal, unwrapped }
import ./walk { Walk }

// Plays the lines, calls the change, and gives up the guess.
fn repast_after(take game: Game, lines: [Str]) -> Text {
  _ = play(edit game, lines)
  _ = game.answer("call")
  game.answer("pass")
}

test "the repast leaves out the bids that you backed out of and didn't challenge" {
  var game = Game(7)
  expect play(edit game, ["pass", "pass", "back", "BACK", "call"]).contains("Too soon")
  expect verdict_in(game) == :too_soon(:musician(:cleo))
  repast = play(edit game, ["pass"])
  expect repast.contains("You called at 1.") and repast.count("At corner") == 1
  expect repast.contains("Cleo was ready at corner 7. At corner 1, said 8 and needed 6.")
}

test "a lie that you caught stays in the bids and is owned up to, though you back out" {
  var game = Game(0)
  expect play(edit game, ["pass", "ask desmond", "back"]).contains("ask NAME (2 left)")
  bids = play(edit game, ["bids"])
  expect bids.starts_with("Corner 1 Cleo") and not bids.contains("Corner 2")
  expect bids.contains("At corner 2, Desmond truly needed 2. Speaking order Corner 1:")

  repast = repast_after(game, [])
  expect lies_in(repast, :musician(:desmond)) == ["At corner 2, said 1 and needed 2."]
  expect confession_in(repast, :musician(:desmond))
    .contains("needed 2.\n  \"I told it true the once")
  expect lies_in(repast, :musician(:junie)) == ["At corner 1, said 5 and needed 4."]
  expect repast.contains("You called at 1.")
}

test "a lie that you caught is listed once, though you come back and hear it again" {
  repast = repast_after(Game(0), ["pass", "ask desmond", "back", "pass"])
  expect lies_in(repast, :musician(:desmond)) == ["At corner 2, said 1 and needed 2."]
}

test "a true bid that you challenged and backed out of is no lie" {
  repast = repast_after(Game(0), ["pass", "ask royal", "back"])
  expect confession_in(repast, :musician(:royal)).ends_with("and never told a lie.")
}

test "a lie that you caught is owned up to, though a raise has brought out the truth since" {
  var game = Game(10, :guests)
  _ = play(edit game, ["pass", "ask alcide", "back", "raise 4"])
  expect bid_line(game, "Mr. Alcide").starts_with("Mr. Alcide, banjo 3 ")
  for _ in 0..4 { _ = game.answer("pass") }
  expect game.answer("call").contains("The whole street dances")
  expect lies_in(game.answer("pass"), :musician(:alcide))
    == ["At corner 1, said 0 and needed 4.", "At corner 2, said 0 and needed 3."]
}

test "a lie that you caught comes before a new one at the same corner" {
  var game = Game(7)
  _ = play(edit game, ["pass", "ask junie", "back", "raise 6"])
  for _ in 0..5 { _ = game.answer("pass") }
  expect game.answer("call").contains("The whole street dances")
  expect lies_in(game.answer("pass"), :musician(:junie)) == [
    "At corner 2, said 6 and needed 4.",
    "At corner 2, said 5 and needed 4.",
    "At corner 5, said 2 and needed 1.",
  ]
}

test "Royal doesn't say that he took two off a need of one" {
  repast = repast_after(Game(9), ["pass"])
  expect lies_in(repast, :musician(:royal)) == ["At corner 2, said 0 and needed 1."]
  expect unwrapped(confession_in(repast, :musician(:royal))).contains(unwrapped("""
    "I wasn't going to be the one asking for the most, so I took two off, or as near as I could.
    """))
}

type Few = Int where 0 <= it <= 2

// A few passes, a quiet word, a few steps back, and perhaps a raise, which can change the bid that
// was challenged. Steps that are drawn one by one seldom line up like that.
data Detour { passes: Few, asked: Seat, backs: Few, raises: Bool }

data Challenge { corner: Int, who: Musician, said: Int, needed: Int }

// What `bids` should say of truths and raises.
fn expected_remarks(walk: Walk, challenges: [Challenge]) -> List<Text> {
  var remarks = List<Text>()
  for corner in 1..=last_corner {
    for asked in challenges.filter(challenge => challenge.corner == corner) {
      remarks.push("  At corner {corner}, {asked.who.called} truly needed {asked.needed}.")
    }

    if walk.earlier.get(corner - 1)?.raised is some(blocks) {
      remarks.push("  At corner {corner}, you raised {blocks}.")
    }
  }

  remarks
}

fn expected_lies(walk: Walk, challenges: [Challenge], who: Musician, grief: Int) -> List<Text> {
  var made = challenges.filter(asked => asked.who == who).map(asked => (asked.corner, asked.said))
  for round in walk.rounds() { made.push((round.corner, round.bid_of(who).blocks)) }

  var lies = List<Text>()
  for (corner, said) in made.sorted_by(bid => bid.0) {
    needed = max(grief - corner, 0)
    if said != needed {
      lies.push_unique("At corner {corner}, said {said} and needed {needed}.")
    }
  }

  lies
}

// The test keeps its own list of challenges, so it doesn't forget whatever the walk does.
test "however you go back and forth, every truth stays in the bids, and each lie is told once" (
  drawn: AnyDeal,
  detours: List<Detour>,
  last_passes: Few,
) {
  var game = game_on(Walk(drawn.deal())), challenges = List<Challenge>()
  for detour in detours {
    for _ in 0..detour.passes { _ = game.answer("pass") }
    (who, corner) = (drawn.griefs.band.members[detour.asked], walk_in(game).round.corner)
    said = walk_in(game).round.bids[detour.asked].blocks
    if game.answer("ask {who.called}").contains("You fall in beside") {
      needed = max(drawn.griefs.musicians[detour.asked] - corner, 0)
      challenges.push(Challenge { corner, who, said, needed })
    }

    for _ in 0..detour.backs { _ = game.answer("back") }
    if detour.raises {
      _ = game.answer("raise {walk_in(game).round.smallest_raise()}")
    }

    remarks = game.answer("bids").lines().filter(line => line.starts_with("  At corner"))
    expect remarks.join("\n") == expected_remarks(walk_in(game), challenges).join("\n")
  }

  for _ in 0..last_passes { _ = game.answer("pass") }
  walk_what_is_owed(edit game)
  repast = repast_after(game, [])
  for seat, who in drawn.griefs.band.members {
    lies = expected_lies(walk_in(game), challenges, who, drawn.griefs.musicians[seat])
    expect lies_in(repast, :musician(who)) == lies
    expect confession_in(repast, :musician(who))
      .ends_with(if lies.is_empty() { "told a lie." } else { "\"" })
  }
}
