// What's printed: each answer whole, its layout, and the pages that you can look at.
import ./band { Corner, Kind, last_corner }
import ./deal { Deal }
import ./finale
import ./game { Game, game_on, play, sample_game, screen_of, walk_in }
import ./guide
import ./memories { Memories }
import ./prose { paragraphs }
import ./reckoning
import ./sample { AnyDeal, Step, owed_passes, unwrapped, walk_after }
import ./street
import ./tally
import ./walk { Refusal, Walk }

// Takes a step on a walk of the test's own, and returns all that the game should say to it.
fn expected_answer(edit walk: Walk, edit memories: Memories, number: u32, step: Step) -> Text {
  match step {
    :pass => {
      walk.pass()
      screen_of(walk, number)
    }
    :back => {
      walk.back()
      "You think better of it.\n\n" + screen_of(walk, number)
    }
    :raise(blocks) => {
      walk.raise(blocks)
      street.raised(blocks) + screen_of(walk, number)
    }
    :ask(who) => {
      _ = walk.challenge(who)
      need = max(
        Deal.numbered(number, walk.round.band.kind()).griefs.of(:musician(who)) - walk.round.corner,
        0,
      )
      street.truth(who, walk.round, need) + memories.tell(who) + street.prompt(walk.view())
    }
  }
}

// Each answer is compared whole, so nothing can be left out of one, or slipped in.
test "walk after walk, each answer is about the walk that's being played, and says no more" (
  first: u32,
  first_kind: Kind,
  walks: [(List<Step>, Kind?); 3],
  guess: Corner,
) {
  var game = Game(first, first_kind), memories = Memories(Int(first) % 40)
  var number = first, kind = first_kind, walk = Walk(Deal.numbered(number, kind))
  expect game.opening()
    == guide.title(number, kind) + guide.introduction(walk.round.band) + screen_of(walk, number)
  for (steps, chosen) in walks {
    for step in steps + owed_passes(walk_after(Deal.numbered(number, kind), steps)) {
      expected = expected_answer(edit walk, edit memories, number, step) catch Refusal(refusal) {
        street.refused(refusal, walk.round) + street.prompt(walk.view())
      }

      expect game.answer(step.line()) == "\n" + expected
      expect game.answer("bids")
        == "\n"
          + tally.table_of(walk.round.band, walk.rounds(), walk.truths)
          + street.prompt(walk.view())
    }

    ending = walk.call()
    expect game.answer("call")
      == "\n"
        + finale.outcome(ending)
        + reckoning.question()
        + "Name the corner, from 1 to 10, or pass.\n"
    expect game.answer("{guess}")
      == "\n"
        + reckoning.judge(guess, ending.griefs)
        + reckoning.tell(ending, number)
        + "Walk it again? Yes, no, guests or regulars.\n"

    number +%= 1
    kind = chosen else kind
    walk = Walk(Deal.numbered(number, kind))
    expect game.answer(chosen?.name else "yes")
      == "\n"
        + guide.title(number, kind)
        + guide.another_walk(ending.griefs.band, walk.round.band)
        + screen_of(walk, number)
  }
}

test "looking back at the bids or the habits costs nothing" {
  (line, expected) = each(("bids", "Cleo 6* Royal 5"), ("habits", "Junie repeats the last number"))
  var game = sample_game()
  expect play(edit game, [line]).contains(expected)
  expect game == sample_game()
}

test "looking back shows who spoke when" {
  var game = Game(7)
  answer = play(edit game, ["pass", "bids"])
  expect answer.contains("Cleo 8* 6* Royal 5 4 Junie 5 6 Miss Odile 5 4 Desmond 1 0")
  expect answer.contains("Corner 1: Cleo, Desmond, Royal, Miss Odile, Junie Corner 2:")
  expect answer.contains("Corner 2: Cleo, Junie, Royal, Miss Odile, Desmond Your move")
}

test "the help's entry for ask ends by warning that it matters whom you ask" {
  var game = Game(4, each(Kind.all))
  expect play(edit game, ["help"]).contains(unwrapped("""
    It's still your move afterward. Choose with care: asking the wrong people can leave you guessing.
    call Change from dirge
    """))
}

test "help, a slip and asking about yourself get the same words on every walk of a band" (
  drawn: AnyDeal,
  steps: List<Step>,
  number: u32,
) {
  deal = drawn.deal()
  var game = game_on(walk_after(deal, steps), number)
  [a, b, c, d, e] = deal.griefs.band.members.map(who => who.called) else panic("there are five")
  for (line, reply) in [
    ("help", guide.help),
    ("habits", guide.habits(deal.griefs.band)),
    ("pas", "Nobody quite caught that.\n\n"),
    ("yes", "Nobody quite caught that.\n\n"),
    ("guests", "Nobody quite caught that.\n\n"),
    ("regulars", "Nobody quite caught that.\n\n"),
    ("raise", paragraphs(street.raise_range(walk_in(game).round))),
    ("ask", "Ask whom? There's {a}, {b}, {c}, {d} and {e}.\n\n"),
    ("ask me", "You're fine. You've been telling everybody so all morning.\n\n"),
  ] {
    expect game.answer(line) == "\n" + reply + street.prompt(walk_in(game).view())
  }
}

type Small = Int where -1 <= it <= 11

// What may be typed besides a Step, including a raise that's out of a Step's range.
type Typed =
  | raise(Small)
  | call
  | number(Small)
  | yes
  | walk_with(Kind)
  | bids
  | habits
  | other(Text)

fn Typed.line(self) -> Text {
  match self {
    :raise(blocks) => "raise {blocks}"
    :call => "call"
    :number(corner) => "{corner}"
    :yes => "yes"
    :walk_with(kind) => kind.name
    :bids => "bids"
    :habits => "habits"
    :other(text) => text
  }
}

fn is_tidy(text: Str) -> Bool {
  text.ends_with("\n") and text.lines().all(line => line.size < 80 and line == line.trim_end())
}

test "whatever is typed, the answer is whole lines that fit the screen" (
  number: u32,
  kind: Kind,
  typed: List<(List<Step>, Typed)>,
) {
  var game = Game(number, kind)
  expect is_tidy(game.opening())
  for (steps, entry) in typed {
    if game.is_over() { return }
    for step in steps { expect is_tidy(game.answer(step.line())) }
    expect is_tidy(game.answer(entry.line()))
  }
}

test "every corner of a walk to the gate fits the screen" (number: u32, kind: Kind) {
  var game = Game(number, kind)
  for _ in 1..last_corner { expect is_tidy(game.answer("pass")) }
  for line in ["pass", "raise", "bids", "habits", "help", "call", "pass"] {
    expect is_tidy(game.answer(line))
  }
}
