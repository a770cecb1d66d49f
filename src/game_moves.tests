// Passes, raises, and lines that aren't allowed moves.
import ./game { play, sample_game }

test "a lone p is a pass, and the help says so" {
  var short = sample_game(), long = sample_game()
  expect short.answer("p") == long.answer("pass")
  expect play(edit short, ["help"]).contains("A lone 'p' is a pass")
}

test "a slip or a refused move changes nothing" {
  var game = sample_game()
  _ = play(edit game, ["raise 5", "ask junie"])
  before = copy game
  _ = game.answer(
    each("", "pas", "call", "raise", "raise 1", "raise 99", "ask", "ask me", "ask cleo", "help")
  )
  expect game == before
}
