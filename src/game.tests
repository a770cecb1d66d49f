// Helpers for playing a Game. Its tests are in the game_*.tests files, one to a subject.
import ./sample { owed_passes, unwrapped, walk_with }
import ./walk { Verdict }

// A game of any walk. The number only picks its wordings, and the walk that comes next.
pub fn game_on(walk: Walk, number: u32 = 0) -> Game { Game { ..Game(number), walk } }

pub fn sample_game() -> Game { game_on(walk_with()) }

pub fn walk_in(game: Game) -> read Walk { game.walk }

// How the call went, while Miss Odile waits for her answer.
pub fn verdict_in(game: Game) -> Verdict? {
  if game.stage is :guessing(ending) { ending.verdict } else { none }
}

// Plays the lines, and returns the answer to the last one, with its line breaks taken out.
pub fn play(edit game: Game, lines: [Str]) -> Text {
  var answer = ""
  for line in lines { answer = game.answer(line) }
  unwrapped(answer)
}

pub fn walk_what_is_owed(edit game: Game) {
  for step in owed_passes(game.walk) { _ = game.answer(step.line()) }
}

// The screen at a corner, and what may be typed there. The tests of street.stet check the words.
pub fn screen_of(walk: Walk, number: u32) -> Text {
  street.corner(walk.view(), Int(number) % 40) + street.prompt(walk.view())
}

// One musician's bid at this corner, with the gesture, as it's printed.
pub fn bid_line(game: Game, name: Str) -> Text {
  screen = game.corner()
  unwrapped(screen.lines().first_where(line => line.starts_with("  {name},")) else panic("no bid"))
}

pub fn strums(game: Game) -> Bool { bid_line(game, "Mr. Alcide").contains("strums") }
