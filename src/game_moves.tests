// Passes, raises, and lines that aren't allowed moves.
import ./game { Game, play, sample_game }
import ./sample { unwrapped }

test "a lone p is a pass, and the help says so" {
  var short = sample_game(), long = sample_game()
  expect short.answer("p") == long.answer("pass")
  expect play(edit short, ["help"]).contains("A lone 'p' is a pass")
}

test "a slip or a refused move changes nothing" {
  var game = sample_game()
  _ = play(edit game, ["raise 5", "ask junie"])
  before = copy game
  _ = game.answer(
    each("", "pas", "call", "raise", "raise 1", "raise 99", "ask", "ask me", "ask cleo", "help")
  )
  expect game == before
}

test "a bare number is told how to raise, and promises nothing" {
  var game = Game(7)
  expect play(edit game, ["6"]).starts_with(unwrapped("""
    A raise has to top the last bid and your own, and end by the gate. Here you can say 'raise 6',
    up to 'raise 9'. Your move:
    """))
  expect game == Game(7)
}

test "a raise is said aloud, in words" {
  var game = Game(7)
  expect play(edit game, ["raise 6"])
    .starts_with(`"Six more slow blocks," you say, and a leader's word is good.`)
  for _ in 0..5 { _ = game.answer("pass") }
  expect play(edit game, ["raise 1"])
    .starts_with(`"One more slow block," you say, and a leader's word is good.`)
}

test "ten corners lead to the gate, where there's no room to raise" {
  places = [
    "Esplanade", "Barracks", "Governor Nicholls", "Ursulines", "St. Philip", "Dumaine", "St. Ann",
    "Orleans", "Lafitte", "the cemetery gate",
  ]

  var game = Game(7)
  for at, place in places {
    screen = if at == 0 { game.opening() } else { game.answer("pass") }
    expect screen.contains("\n-- Corner {at + 1} of 10: {place} --")
  }

  expect play(edit game, ["raise"]).starts_with(
    "There's no room to raise. It would take 2, and the street has no blocks left. Your move:"
  )
}

test "? is the same as help, and myself as me" {
  (line, usual) = each(("?", "help"), ("ask myself", "ask me"))
  var game = Game(7), other = Game(7)
  expect game.answer(line) == other.answer(usual)
}
