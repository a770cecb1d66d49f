import ./band { Musician }
import ./sample { unwrapped, walk_with }

fn sample_game() -> Game { Game { ..Game(0), walk: walk_with() } }

// Plays the lines, and returns the answer to the last one, with its line breaks taken out.
fn play(edit game: Game, lines: [Str]) -> Text {
  var answer = ""
  for line in lines { answer = game.answer(line) }
  unwrapped(answer)
}

test "a quiet word earns the truth and a memory, and a refused one earns neither" {
  var game = sample_game()
  answer = play(edit game, ["ask cleo"])
  expect answer.contains("\"Two, for me,\"") and answer.contains("shoelace")
  expect play(edit game, ["ask royal"])
    == "There's only time for one quiet word at a corner. Your move: pass, raise N (5 to 9), call, or help."
}

test "looking back at the bids or the habits costs nothing" {
  (line, expected) = each(("bids", "Cleo 6* Royal 5"), ("habits", "Junie repeats the last number"))
  var game = sample_game()
  expect play(edit game, [line]).contains(expected)
  expect game == sample_game()
}

test "a slip or a refused move changes nothing" {
  var game = sample_game()
  _ = play(edit game, ["raise 5", "ask junie"])
  before = copy game
  _ = game.answer(
    each("", "pas", "call", "raise", "raise 1", "raise 99", "ask", "ask me", "ask cleo", "help")
  )
  expect game == before
}

test "after the call, the player is asked for their own grief, and then hears the reasons" {
  (guess, reaction) =
    each(("5", "That's the one"), ("4", "longer"), ("six", "Sooner"), ("pass", ""))
  var game = sample_game()
  expect play(edit game, ["call"]).contains("at which corner you were ready?")
  expect play(edit game, [each("11", "0", "fiv", "call")]).starts_with("Nobody quite caught that.")
  answer = play(edit game, [guess])
  expect answer.contains(reaction) and answer.contains("You were ready at corner 5")
}

test "someone who quits just after the call still hears the reasons" {
  var game = sample_game()
  expect play(edit game, ["call", "quit"]).contains("Royal was ready at corner 6")
  expect game.is_over()
}

test "the next walk has fresh words and a fresh memory" {
  var game = sample_game()
  expect play(edit game, ["ask cleo", "call", "pass", "yes"]).contains("ask NAME (3 left)")
  expect game.walk == Walk(Deal.numbered(1))
  expect play(edit game, ["ask cleo"]).contains("when you quit")
  _ = play(edit game, ["call", "pass", "no"])
  expect game.is_over()
}

test "there's a walk after the last number" {
  var game = Game(u32.max_value())
  expect play(edit game, ["call", "pass", "yes"]).contains("walk 0 ")
}

type Small = Int where -1 <= it <= 11

type Typed =
  | pass
  | raise(Small)
  | ask(Musician)
  | call
  | number(Small)
  | yes
  | bids
  | habits
  | other(Text)

fn Typed.line(self) -> Text {
  match self {
    :pass => "pass"
    :raise(blocks) => "raise {blocks}"
    :ask(who) => "ask {who.called}"
    :call => "call"
    :number(corner) => "{corner}"
    :yes => "yes"
    :bids => "bids"
    :habits => "habits"
    :other(text) => text
  }
}

fn is_tidy(text: Str) -> Bool {
  text.ends_with("\n") and text.lines().all(line => line.size < 80 and line == line.trim_end())
}

test "whatever is typed, the answer is whole lines that fit the screen" (
  number: u32,
  typed: List<Typed>,
) {
  var game = Game(number)
  expect is_tidy(game.opening())
  for entry in typed {
    if game.is_over() { return }
    expect is_tidy(game.answer(entry.line()))
  }
}

test "every corner of a walk to the gate fits the screen" (number: u32) {
  var game = Game(number)
  for _ in 1..last_corner { expect is_tidy(game.answer("pass")) }
  for line in ["pass", "raise", "bids", "help", "call", "pass"] {
    expect is_tidy(game.answer(line))
  }
}
