// Taking back a pass.
import ./game { Game, bid_line, game_on, play, screen_of, strums, verdict_in, walk_in }
import ./sample { AnyDeal, Step, walk_after }

test "back shows the corner before, word for word, and the bids forget the one you left" {
  var game = Game(7)
  first_corner = screen_of(walk_in(game), 7)
  expect game.opening().ends_with(first_corner)
  _ = game.answer("pass")
  expect game.answer("back") == "\nYou think better of it.\n\n" + first_corner
  bids = play(edit game, ["bids"])
  expect bids.starts_with("Corner 1 Cleo 8* Royal 5 Junie 5 Miss Odile 5 Desmond 1 *")
  expect not bids.contains("Corner 2")
  expect play(edit game, ["back"]).starts_with("You haven't walked a block yet. Your move")
  expect game == Game(7)
}

test "you can take back a pass, and raise for Mr. Alcide instead" {
  var game = Game(10, :guests)
  _ = game.answer("pass")
  expect bid_line(game, "Mr. Alcide").starts_with("Mr. Alcide, banjo 0 ") and not strums(game)
  expect play(edit game, ["back", "raise 4"]).contains("Corner 2 of 10")
  expect bid_line(game, "Mr. Alcide").starts_with("Mr. Alcide, banjo 3 ") and strums(game)
  scene = play(edit game, ["pass", "pass", "pass", "pass", "call"])
  expect scene.contains("The whole street dances")
  repast = play(edit game, ["pass"])
  expect repast.contains("You called at 6.")
  expect repast.contains("Mr. Alcide was ready at corner 5. At corner 1, said 0 and needed 4. \"")
}

test "a raise still stands when you go back, and can't be backed over" {
  var game = Game(10, :guests)
  screen = play(edit game, ["raise 4", "pass", "back"])
  expect screen.contains("Corner 2 of 10")
  expect screen.contains("You, cornet 3 Your raise still stands.")
  before = copy game
  expect play(edit game, ["call"]).contains("still owe three slow blocks.")
  expect play(edit game, ["back"])
    .starts_with("You raised to get here, and a leader's word is good. Your move")
  expect game == before
}

test "you can go back from the right corner, but not after the call or between walks" {
  var game = Game(7)
  for _ in 0..6 { _ = game.answer("pass") }
  expect play(edit game, ["back", "pass", "call"]).contains("The whole street dances")
  expect play(edit game, ["back"])
    == "Nobody quite caught that. Name the corner, from 1 to 10, or pass."
  expect play(edit game, ["pass"]).contains("You called at 7.")
  expect play(edit game, ["back"])
    == "Nobody quite caught that. Walk it again? Yes, no, guests or regulars."
}

test "once people slip away there's no going back, whether you passed or raised" {
  var game = Game(7)
  for _ in 0..6 { _ = game.answer("pass") }
  expect game.answer(each("pass", "raise 1")).contains("Corner 8 of 10")
  before = copy game
  expect play(edit game, ["back"]).starts_with("There's no calling them back now. Your move")
  expect game == before
  expect play(edit game, ["call"]).contains("Too late")
  expect verdict_in(game) == :too_late(1)
}

test "anywhere on any walk, passes that are taken back leave no trace, and repeat word for word" (
  drawn: AnyDeal,
  steps: List<Step>,
  number: u32,
) {
  var game = game_on(walk_after(drawn.deal(), steps), number), screens = List<Text>()
  before = copy game
  while walk_in(game).round.corner < drawn.griefs.right_corner() {
    screens.push(game.answer("pass"))
  }

  for _ in screens { _ = game.answer("back") }
  expect game == before
  for screen in screens { expect game.answer("pass") == screen }
}
