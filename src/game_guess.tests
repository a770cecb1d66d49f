// Miss Odile's question, after the call.
import ./game { Game, game_on, play, sample_game, walk_what_is_owed }
import ./sample { AnyDeal, Step, walk_after }

test "after the call, the player is asked for their own grief, and then hears the reasons" {
  (guess, reaction) =
    each(("5", "That's the one"), ("4", "longer"), ("six", "Sooner"), ("pass", ""))
  var game = sample_game()
  expect play(edit game, ["call"]).contains("at which corner you were ready?")
  expect play(edit game, [each("11", "0", "fiv", "call")]).starts_with("Nobody quite caught that.")
  answer = play(edit game, [guess])
  expect answer.contains(reaction) and answer.contains("You were ready at corner 5")
}

test "one p too many doesn't give up the guess" {
  var game = Game(7)
  for _ in 0..6 { _ = game.answer("p") }
  expect game.answer("call").contains("The whole street dances")
  expect play(edit game, [each("p", "P", " p ")])
    == "Nobody quite caught that. Name the corner, from 1 to 10, or pass."
  expect play(edit game, ["3"]).contains("That's the one")
}

test "after any walk, no stray key or street move costs you the guess, except pass in full" (
  drawn: AnyDeal,
  steps: List<Step>,
  number: u32,
) {
  var game = game_on(walk_after(drawn.deal(), steps), number)
  walk_what_is_owed(edit game)
  _ = game.answer("call")

  var lines = steps.filter(step => step is not :pass).map(step => step.line()) + ["call"]
  for key in 0..128 {
    if u8(key) is not '1'..='9' { lines.push("{Char(u8(key))}") }  // Those name a corner.
  }

  costly = lines.filter(line => {
    var after = copy game
    after.answer(line).contains("ready at corner") or after != game
  })

  expect costly == []
}

test "the bids can still be looked over, before the guess and after it" {
  var game = Game(7)
  _ = play(edit game, ["ask cleo", "pass"])
  bids = game.answer("bids")
  (shown, _) = bids.cut_text("Your move:")
  expect shown.contains("At corner 1, Cleo truly needed 6.")

  _ = game.answer("call")
  expect game.answer("bids") == shown + "Name the corner, from 1 to 10, or pass.\n"
  expect play(edit game, ["3"]).starts_with("\"That's the one")
  expect game.answer("bids") == shown + "Walk it again? Yes, no, guests or regulars.\n"
}
