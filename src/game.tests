import ./sample { walk_with }

fn sample_game() -> Game { Game { ..Game(0), walk: walk_with() } }

// Plays the lines, and returns the answer to the last one, with its line breaks taken out.
fn play(edit game: Game, lines: [Str]) -> Text {
  var answer = ""
  for line in lines { answer = game.answer(line) }
  answer.words().list().join(" ")
}

test "a quiet word earns the truth and a memory, and a refused one earns neither" {
  var game = sample_game()
  answer = play(edit game, ["ask cleo"])
  expect answer.contains("\"Two, for me,\"") and answer.contains("shoelace")
  expect play(edit game, ["ask royal"])
    == "There's only time for one quiet word at a corner. Your move: pass, raise 5 (or more), call, or help."
}

test "a slip or a refused move changes nothing" {
  var game = sample_game()
  _ = play(edit game, ["raise 5", "ask junie"])
  before = copy game
  _ = game.answer(
    each("", "pas", "call", "raise", "raise 1", "raise 99", "ask", "ask me", "ask cleo", "help")
  )
  expect game == before
}
