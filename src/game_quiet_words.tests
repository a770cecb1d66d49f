// Asking for the truth, and what stays spent when you go back.
import ./band { Band, Kind }
import ./game { Game, game_on, play, sample_game }
import ./sample { Step, walk_of }

test "a quiet word earns the truth and a memory, and a refused one earns neither" {
  var game = sample_game()
  answer = play(edit game, ["ask cleo"])
  expect answer.contains("\"Two, for me,\"") and answer.contains("shoelace")
  expect play(edit game, ["ask royal"])
    == "There's only time for one quiet word at a corner. Your move: pass, raise N (5 to 9), call, or help."
}

test "asking for someone who's absent says so, and costs nothing" {
  (band, line, absent) = each(
    (Band.odile_desmond, "ask cleo", "Cleo"),
    (Band.odile_desmond, "ask trombone", "Cleo"),
    (Band.regulars, "ask tasha", "Tasha"),
    (Band.regulars, "ask mr. alcide", "Mr. Alcide"),
    (Band.odile_yvette, "ask banjo", "Mr. Alcide"),
    (Band.yvette_alcide, "ask miss odile", "Miss Odile"),
  )

  var game = game_on(walk_of(band))
  before = copy game
  expect play(edit game, [line]).starts_with("{absent} isn't walking today.")
  expect game == before
  expect play(edit game, ["ask royal"]).starts_with("You fall in beside Royal.")
  expect play(edit game, [line]).starts_with("{absent} isn't walking today.")
}

test "a quiet word and its memory stay spent when you back out of their corner" {
  var game = sample_game()
  expect play(edit game, ["pass", "ask cleo"]).contains("shoelace")
  expect play(edit game, ["back"]).ends_with("ask NAME (2 left), call, or help.")
  expect play(edit game, ["bids"]).contains("At corner 2, Cleo truly needed 1.")
  expect play(edit game, ["ask cleo"]).contains("when you quit")
  expect not play(edit game, ["pass"]).contains("ask NAME")
  expect play(edit game, ["bids"]).contains("At corner 2, Cleo truly needed 1.")
}

test "truths from corners ahead stay in the bids, and those corners allow no second word" {
  var game = Game(10, :guests)
  _ = play(edit game, ["pass", "ask alcide", "pass", "ask tasha", "back", "back", "raise 4"])
  bids = game.answer("bids")
  expect bids.starts_with("\n  Corner       1    2\n")
  expect bids.lines().filter(line => line.starts_with("  At corner")) == [
    "  At corner 1, you raised 4.",
    "  At corner 2, Mr. Alcide truly needed 3.",
    "  At corner 3, Tasha truly needed 0.",
  ]

  refusal = "There's only time for one quiet word at a corner."
  expect play(edit game, ["ask royal"]).starts_with(refusal)
  expect play(edit game, ["pass", "ask royal"]).starts_with(refusal)
  screen = play(edit game, ["pass"])
  expect screen.contains("Corner 4 of 10") and screen.contains("ask NAME (1 left)")
  expect play(edit game, ["ask royal"]).starts_with("You fall in beside Royal.")
}

test "however you go back and forth, asking at every turn gets three truths" (
  number: u32,
  kind: Kind,
  steps: List<Step>,
) {
  var game = Game(number, kind), text = game.answer("ask royal")
  for step in steps + [:pass, :pass] { text += game.answer(step.line()) + game.answer("ask royal") }

  expect text.count("You fall in beside") == 3
}
