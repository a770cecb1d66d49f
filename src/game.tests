import ./band { Band, Musician, Seat }
import ./deal { Griefs }
import ./repast { confession_in, lies_in }
import ./sample { AnyDeal, Step, order_of, owed_passes, unwrapped, walk_after, walk_of, walk_with }

fn sample_game() -> Game { Game { ..Game(0), walk: walk_with() } }

// Plays the lines, and returns the answer to the last one, with its line breaks taken out.
fn play(edit game: Game, lines: [Str]) -> Text {
  var answer = ""
  for line in lines { answer = game.answer(line) }
  unwrapped(answer)
}

fn walk_what_is_owed(edit game: Game) {
  for step in owed_passes(game.walk) { _ = game.answer(step.line()) }
}

test "a quiet word earns the truth and a memory, and a refused one earns neither" {
  var game = sample_game()
  answer = play(edit game, ["ask cleo"])
  expect answer.contains("\"Two, for me,\"") and answer.contains("shoelace")
  expect play(edit game, ["ask royal"])
    == "There's only time for one quiet word at a corner. Your move: pass, raise N (5 to 9), call, or help."
}

test "looking back at the bids or the habits costs nothing" {
  (line, expected) = each(("bids", "Cleo 6* Royal 5"), ("habits", "Junie repeats the last number"))
  var game = sample_game()
  expect play(edit game, [line]).contains(expected)
  expect game == sample_game()
}

test "looking back shows who spoke when" {
  var game = Game(7)
  answer = play(edit game, ["pass", "bids"])
  expect answer.contains("Cleo 8* 6* Royal 5 4 Junie 5 6 Miss Odile 5 4 Desmond 1 0")
  expect answer.contains("Corner 1: Cleo, Desmond, Royal, Miss Odile, Junie Corner 2:")
  expect answer.contains("Corner 2: Cleo, Junie, Royal, Miss Odile, Desmond Your move")
}

test "a lone p is a pass, and the help says so" {
  var short = sample_game(), long = sample_game()
  expect short.answer("p") == long.answer("pass")
  expect play(edit short, ["help"]).contains("A lone 'p' is a pass")
}

test "the help's entry for ask ends by warning that it matters whom you ask" {
  var game = Game(4, each(Kind.all))
  expect play(edit game, ["help"]).contains(unwrapped("""
    It's still your move afterward. Choose with care: asking the wrong people can leave you guessing.
    call Change from dirge
    """))
}

test "a slip or a refused move changes nothing" {
  var game = sample_game()
  _ = play(edit game, ["raise 5", "ask junie"])
  before = copy game
  _ = game.answer(
    each("", "pas", "call", "raise", "raise 1", "raise 99", "ask", "ask me", "ask cleo", "help")
  )
  expect game == before
}

test "asking for someone who's absent says so, and costs nothing" {
  (band, line, absent) = each(
    (Band.odile_desmond, "ask cleo", "Cleo"),
    (Band.odile_desmond, "ask trombone", "Cleo"),
    (Band.regulars, "ask tasha", "Tasha"),
    (Band.regulars, "ask mr. alcide", "Mr. Alcide"),
    (Band.odile_yvette, "ask banjo", "Mr. Alcide"),
    (Band.yvette_alcide, "ask miss odile", "Miss Odile"),
  )

  var game = Game { ..Game(0), walk: walk_of(band) }
  before = copy game
  expect play(edit game, [line]).starts_with("{absent} isn't walking today.")
  expect game == before
  expect play(edit game, ["ask royal"]).starts_with("You fall in beside Royal.")
  expect play(edit game, [line]).starts_with("{absent} isn't walking today.")
}

test "after the call, the player is asked for their own grief, and then hears the reasons" {
  (guess, reaction) =
    each(("5", "That's the one"), ("4", "longer"), ("six", "Sooner"), ("pass", ""))
  var game = sample_game()
  expect play(edit game, ["call"]).contains("at which corner you were ready?")
  expect play(edit game, [each("11", "0", "fiv", "call")]).starts_with("Nobody quite caught that.")
  answer = play(edit game, [guess])
  expect answer.contains(reaction) and answer.contains("You were ready at corner 5")
}

test "one p too many doesn't give up the guess" {
  var game = Game(7)
  for _ in 0..6 { _ = game.answer("p") }
  expect game.answer("call").contains("The whole street dances")
  expect play(edit game, [each("p", "P", " p ")])
    == "Nobody quite caught that. Name the corner, from 1 to 10, or pass."
  expect play(edit game, ["3"]).contains("That's the one")
}

test "someone who quits just after the call still hears the reasons" {
  var game = sample_game()
  expect play(edit game, ["call", "quit"]).contains("Royal was ready at corner 6")
  expect game.is_over()
}

test "the next walk has fresh words and a fresh memory" {
  var game = sample_game()
  expect play(edit game, ["ask cleo", "call", "pass", "yes"]).contains("ask NAME (3 left)")
  expect game.walk == Walk(Deal.numbered(1))
  expect play(edit game, ["ask cleo"]).contains("when you quit")
  _ = play(edit game, ["call", "pass", "no"])
  expect game.is_over()
}

test "the next number is walked with guests or regulars, and yes keeps the kind" {
  var game = Game(7)
  expect play(edit game, ["call", "pass", "guests"]).contains(": guest walk 8 ")
  expect game.walk == Game(8, :guests).walk
  expect play(edit game, ["call", "pass", "yes"]).contains(": guest walk 9 ")
  expect game.walk == Game(9, :guests).walk
  expect play(edit game, ["call", "pass", "regulars"]).contains(": walk 10 ")
  expect game.walk == Game(10).walk
}

test "a memory isn't repeated when the kind of walk changes" (number: u32) {
  var game = Game(number), told = Set<Text>()
  for kind in ["guests", "regulars", "guests", "yes"] {
    told.add(game.answer("ask junie").split_text("\n\n")[1])
    _ = play(edit game, ["call", "pass", kind])
  }

  expect told.size == 4 and told.all(memory => memory.starts_with("\""))
}

test "there's a walk after the last number" {
  var game = Game(u32.max_value())
  expect play(edit game, ["call", "pass", "yes"]).contains("walk 0 ")
}

// You're ready at corner 5, Tasha at 3, Royal at 4, Junie at 2, Yvette at 4 and Mr. Alcide at 6.
fn guest_game() -> Game {
  griefs = Griefs { band: :yvette_alcide, leader: 5, musicians: [3, 4, 2, 4, 6] }
  order = order_of(:yvette_alcide, [:tasha, :junie, :yvette, :royal, :alcide])
  Game { ..Game(0, :guests), walk: Walk(Deal { griefs, orders: [order; 10] }) }
}

// One musician's bid at this corner, with the gesture, as it's printed.
fn bid_line(game: Game, name: Str) -> Text {
  screen = game.corner()
  unwrapped(screen.lines().first_where(line => line.starts_with("  {name},")) else panic("no bid"))
}

fn strums(game: Game) -> Bool { bid_line(game, "Mr. Alcide").contains("strums") }

test "the guests bid by their habits, and can be asked by instrument" {
  var game = guest_game()
  expect bid_line(game, "Tasha").starts_with("Tasha, trumpet 2 ")
  expect bid_line(game, "Tasha").contains("takes your arm")
  expect bid_line(game, "Junie").starts_with("Junie, drum 2 ")
  expect not bid_line(game, "Junie").contains("handkerchief")
  expect bid_line(game, "Yvette").starts_with("Yvette, tambourine 1 ")
  expect bid_line(game, "Royal").starts_with("Royal, tuba 1 ")
  expect bid_line(game, "Royal").contains("polishes")
  expect bid_line(game, "Mr. Alcide").starts_with("Mr. Alcide, banjo 0 ") and not strums(game)
  answer = play(edit game, ["ask trumpet"])
  expect answer.starts_with("You fall in beside Tasha. \"Two,") and answer.contains("huckabuck")
}

test "Mr. Alcide goes by what's left of a raise" {
  (raised, bid, does_strum) = each((4, 0, false), (5, 4, true))
  var game = guest_game()
  _ = game.answer("raise {raised}")
  expect bid_line(game, "Mr. Alcide").starts_with("Mr. Alcide, banjo {bid} ")
  expect strums(game) == does_strum
  expect play(edit game, ["bids"]).contains("At corner 1, you raised {raised}.")
}

test "raising one at each corner finds where Mr. Alcide is ready" {
  var game = guest_game()
  for _ in 1..=5 {
    expect not strums(game)
    _ = game.answer("raise 1")
  }

  expect bid_line(game, "Mr. Alcide").starts_with("Mr. Alcide, banjo 0 ") and strums(game)
  expect bid_line(game, "Tasha").starts_with("Tasha, trumpet 2 ")
  expect bid_line(game, "Tasha").contains("takes your arm")
  scene = play(edit game, ["call"])
  expect scene.contains("The whole street dances") and scene.contains("Miss Odile puts a plate")

  repast = play(edit game, ["pass"])
  expect repast.contains(unwrapped("""
    Tasha was ready at corner 3.
    At corner 2, said 2 and needed 1.
    At corner 3, said 2 and needed 0.
    At corner 4, said 2 and needed 0.
    At corner 5, said 2 and needed 0.
    At corner 6, said 2 and needed 0.
    "I wasn't
    """))
  expect repast.contains(unwrapped("""
    Mr. Alcide was ready at corner 6.
    At corner 1, said 0 and needed 5.
    At corner 2, said 0 and needed 4.
    At corner 3, said 0 and needed 3.
    At corner 4, said 0 and needed 2.
    At corner 5, said 0 and needed 1.
    "I said none
    """))
  expect not ["Cleo", "Miss Odile", "Desmond"].any(name => repast.contains(name))
}

test "with only passes Mr. Alcide never strums, and he drops out of an early call" {
  var game = guest_game()
  for corner in 1..=last_corner {
    expect game.walk.round.corner == corner and not strums(game)
    if corner == 5 {
      var early = copy game
      scene = play(edit early, ["call"])
      expect scene.contains("Too soon") and scene.contains("Mr. Alcide turns to his right")
    }

    _ = game.answer("pass")
  }
}

test "back shows the corner before, word for word, and the bids forget the one you left" {
  var game = Game(7)
  first_corner = screen_of(game.walk, 7)
  expect game.opening().ends_with(first_corner)
  _ = game.answer("pass")
  expect game.answer("back") == "\nYou think better of it.\n\n" + first_corner
  bids = play(edit game, ["bids"])
  expect bids.starts_with("Corner 1 Cleo 8* Royal 5 Junie 5 Miss Odile 5 Desmond 1 *")
  expect not bids.contains("Corner 2")
  expect play(edit game, ["back"]).starts_with("You haven't walked a block yet. Your move")
  expect game == Game(7)
}

test "the repast leaves out the corners that you backed out of" {
  var game = Game(7)
  expect play(edit game, ["pass", "pass", "back", "BACK", "call"]).contains("Too soon")
  expect game.stage is :guessing(ending) and ending.verdict == :too_soon(:musician(:cleo))
  repast = play(edit game, ["pass"])
  expect repast.contains("You called at 1.") and repast.count("At corner") == 1
  expect repast.contains("Cleo was ready at corner 7. At corner 1, said 8 and needed 6.")
}

test "you can take back a pass, and raise for Mr. Alcide instead" {
  var game = Game(10, :guests)
  _ = game.answer("pass")
  expect bid_line(game, "Mr. Alcide").starts_with("Mr. Alcide, banjo 0 ") and not strums(game)
  expect play(edit game, ["back", "raise 4"]).contains("Corner 2 of 10")
  expect bid_line(game, "Mr. Alcide").starts_with("Mr. Alcide, banjo 3 ") and strums(game)
  scene = play(edit game, ["pass", "pass", "pass", "pass", "call"])
  expect scene.contains("The whole street dances")
  repast = play(edit game, ["pass"])
  expect repast.contains("You called at 6.")
  expect repast.contains("Mr. Alcide was ready at corner 5. At corner 1, said 0 and needed 4. \"")
}

test "a raise still stands when you go back, and can't be backed over" {
  var game = Game(10, :guests)
  screen = play(edit game, ["raise 4", "pass", "back"])
  expect screen.contains("Corner 2 of 10")
  expect screen.contains("You, cornet 3 Your raise still stands.")
  before = copy game
  expect play(edit game, ["call"]).contains("still owe three slow blocks.")
  expect play(edit game, ["back"])
    .starts_with("You raised to get here, and a leader's word is good. Your move")
  expect game == before
}

test "you can go back from the right corner, but not after the call or between walks" {
  var game = Game(7)
  for _ in 0..6 { _ = game.answer("pass") }
  expect play(edit game, ["back", "pass", "call"]).contains("The whole street dances")
  expect play(edit game, ["back"])
    == "Nobody quite caught that. Name the corner, from 1 to 10, or pass."
  expect play(edit game, ["pass"]).contains("You called at 7.")
  expect play(edit game, ["back"])
    == "Nobody quite caught that. Walk it again? Yes, no, guests or regulars."
}

test "once people slip away there's no going back, whether you passed or raised" {
  var game = Game(7)
  for _ in 0..6 { _ = game.answer("pass") }
  expect game.answer(each("pass", "raise 1")).contains("Corner 8 of 10")
  before = copy game
  expect play(edit game, ["back"]).starts_with("There's no calling them back now. Your move")
  expect game == before
  expect play(edit game, ["call"]).contains("Too late")
  expect game.stage is :guessing(ending) and ending.verdict == :too_late(1)
}

test "a quiet word and its memory stay spent when you back out of their corner" {
  var game = sample_game()
  expect play(edit game, ["pass", "ask cleo"]).contains("shoelace")
  expect play(edit game, ["back"]).ends_with("ask NAME (2 left), call, or help.")
  expect play(edit game, ["bids"]).contains("At corner 2, Cleo truly needed 1.")
  expect play(edit game, ["ask cleo"]).contains("when you quit")
  expect not play(edit game, ["pass"]).contains("ask NAME")
  expect play(edit game, ["bids"]).contains("At corner 2, Cleo truly needed 1.")
}

// Plays the lines, calls the change, and gives up the guess.
fn repast_after(take game: Game, lines: [Str]) -> Text {
  _ = play(edit game, lines)
  _ = game.answer("call")
  game.answer("pass")
}

test "a lie that you caught stays in the bids and is owned up to, though you back out" {
  var game = Game(0)
  expect play(edit game, ["pass", "ask desmond", "back"]).contains("ask NAME (2 left)")
  bids = play(edit game, ["bids"])
  expect bids.starts_with("Corner 1 Cleo") and not bids.contains("Corner 2")
  expect bids.contains("At corner 2, Desmond truly needed 2. Speaking order Corner 1:")

  repast = repast_after(game, [])
  expect lies_in(repast, :musician(:desmond)) == ["At corner 2, said 1 and needed 2."]
  expect confession_in(repast, :musician(:desmond))
    .contains("needed 2.\n  \"I told it true the once")
  expect lies_in(repast, :musician(:junie)) == ["At corner 1, said 5 and needed 4."]
  expect repast.contains("You called at 1.")
}

test "a lie that you caught is listed once, though you come back and hear it again" {
  repast = repast_after(Game(0), ["pass", "ask desmond", "back", "pass"])
  expect lies_in(repast, :musician(:desmond)) == ["At corner 2, said 1 and needed 2."]
}

test "a true bid that you challenged and backed out of is no lie" {
  repast = repast_after(Game(0), ["pass", "ask royal", "back"])
  expect confession_in(repast, :musician(:royal)).ends_with("and never told a lie.")
}

test "a lie that you caught is owned up to, though a raise has brought out the truth since" {
  var game = Game(10, :guests)
  _ = play(edit game, ["pass", "ask alcide", "back", "raise 4"])
  expect bid_line(game, "Mr. Alcide").starts_with("Mr. Alcide, banjo 3 ")
  for _ in 0..4 { _ = game.answer("pass") }
  expect game.answer("call").contains("The whole street dances")
  expect lies_in(game.answer("pass"), :musician(:alcide))
    == ["At corner 1, said 0 and needed 4.", "At corner 2, said 0 and needed 3."]
}

test "a lie that you caught comes before a new one at the same corner" {
  var game = Game(7)
  _ = play(edit game, ["pass", "ask junie", "back", "raise 6"])
  for _ in 0..5 { _ = game.answer("pass") }
  expect game.answer("call").contains("The whole street dances")
  expect lies_in(game.answer("pass"), :musician(:junie)) == [
    "At corner 2, said 6 and needed 4.",
    "At corner 2, said 5 and needed 4.",
    "At corner 5, said 2 and needed 1.",
  ]
}

test "Royal doesn't say that he took two off a need of one" {
  repast = repast_after(Game(9), ["pass"])
  expect lies_in(repast, :musician(:royal)) == ["At corner 2, said 0 and needed 1."]
  expect unwrapped(confession_in(repast, :musician(:royal))).contains(unwrapped("""
    "I wasn't going to be the one asking for the most, so I took two off, or as near as I could.
    """))
}

type Small = Int where -1 <= it <= 11

// What may be typed besides a Step, including a raise that's out of a Step's range.
type Typed =
  | raise(Small)
  | call
  | number(Small)
  | yes
  | walk_with(Kind)
  | bids
  | habits
  | other(Text)

fn Typed.line(self) -> Text {
  match self {
    :raise(blocks) => "raise {blocks}"
    :call => "call"
    :number(corner) => "{corner}"
    :yes => "yes"
    :walk_with(kind) => kind.name
    :bids => "bids"
    :habits => "habits"
    :other(text) => text
  }
}

fn is_tidy(text: Str) -> Bool {
  text.ends_with("\n") and text.lines().all(line => line.size < 80 and line == line.trim_end())
}

test "whatever is typed, the answer is whole lines that fit the screen" (
  number: u32,
  kind: Kind,
  typed: List<(List<Step>, Typed)>,
) {
  var game = Game(number, kind)
  expect is_tidy(game.opening())
  for (steps, entry) in typed {
    if game.is_over() { return }
    for step in steps { expect is_tidy(game.answer(step.line())) }
    expect is_tidy(game.answer(entry.line()))
  }
}

test "every corner of a walk to the gate fits the screen" (number: u32, kind: Kind) {
  var game = Game(number, kind)
  for _ in 1..last_corner { expect is_tidy(game.answer("pass")) }
  for line in ["pass", "raise", "bids", "habits", "help", "call", "pass"] {
    expect is_tidy(game.answer(line))
  }
}

// The screen at a corner, and what may be typed there. The tests of street.stet check the words.
fn screen_of(walk: Walk, number: u32) -> Text {
  street.corner(walk.view(), Int(number) % 40) + street.prompt(walk.view())
}

// Takes a step on a walk of the test's own, and returns all that the game should say to it.
fn expected_answer(edit walk: Walk, edit memories: Memories, number: u32, step: Step) -> Text {
  match step {
    :pass => {
      walk.pass()
      screen_of(walk, number)
    }
    :back => {
      walk.back()
      "You think better of it.\n\n" + screen_of(walk, number)
    }
    :raise(blocks) => {
      walk.raise(blocks)
      street.raised(blocks) + screen_of(walk, number)
    }
    :ask(who) => {
      _ = walk.challenge(who)
      need = max(
        Deal.numbered(number, walk.round.band.kind()).griefs.of(:musician(who)) - walk.round.corner,
        0,
      )
      street.truth(who, walk.round, need) + memories.tell(who) + street.prompt(walk.view())
    }
  }
}

// Each answer is compared whole, so nothing can be left out of one, or slipped in.
test "walk after walk, each answer is about the walk that's being played, and says no more" (
  first: u32,
  first_kind: Kind,
  walks: [(List<Step>, Kind?); 3],
  guess: Corner,
) {
  var game = Game(first, first_kind), memories = Memories(Int(first) % 40)
  var number = first, kind = first_kind, walk = Walk(Deal.numbered(number, kind))
  expect game.opening()
    == guide.title(number, kind) + guide.introduction(walk.round.band) + screen_of(walk, number)
  for (steps, chosen) in walks {
    for step in steps + owed_passes(walk_after(Deal.numbered(number, kind), steps)) {
      expected = expected_answer(edit walk, edit memories, number, step) catch Refusal(refusal) {
        street.refused(refusal, walk.round) + street.prompt(walk.view())
      }

      expect game.answer(step.line()) == "\n" + expected
      expect game.answer("bids")
        == "\n"
          + tally.table_of(walk.round.band, walk.rounds(), walk.truths)
          + street.prompt(walk.view())
    }

    ending = walk.call()
    expect game.answer("call")
      == "\n"
        + finale.outcome(ending)
        + reckoning.question()
        + "Name the corner, from 1 to 10, or pass.\n"
    expect game.answer("{guess}")
      == "\n"
        + reckoning.judge(guess, ending.griefs)
        + reckoning.tell(ending, number)
        + "Walk it again? Yes, no, guests or regulars.\n"

    number +%= 1
    kind = chosen else kind
    walk = Walk(Deal.numbered(number, kind))
    expect game.answer(chosen?.name else "yes")
      == "\n"
        + guide.title(number, kind)
        + guide.another_walk(ending.griefs.band, walk.round.band)
        + screen_of(walk, number)
  }
}

test "anywhere on any walk, passes that are taken back leave no trace, and repeat word for word" (
  drawn: AnyDeal,
  steps: List<Step>,
  number: u32,
) {
  var game = Game { ..Game(number), walk: walk_after(drawn.deal(), steps) }, screens = List<Text>()
  before = copy game
  while game.walk.round.corner < drawn.griefs.right_corner() { screens.push(game.answer("pass")) }
  for _ in screens { _ = game.answer("back") }
  expect game == before
  for screen in screens { expect game.answer("pass") == screen }
}

test "however you go back and forth, asking at every turn gets three truths" (
  number: u32,
  kind: Kind,
  steps: List<Step>,
) {
  var game = Game(number, kind), text = game.answer("ask royal")
  for step in steps + [:pass, :pass] { text += game.answer(step.line()) + game.answer("ask royal") }

  expect text.count("You fall in beside") == 3
}

type Few = Int where 0 <= it <= 2

// A few passes, a quiet word, a few steps back, and perhaps a raise, which can change the bid that
// was challenged. Steps that are drawn one by one seldom line up like that.
data Detour { passes: Few, asked: Seat, backs: Few, raises: Bool }

data Challenge { corner: Int, who: Musician, said: Int, needed: Int }

// What `bids` should say of truths and raises.
fn expected_remarks(walk: Walk, challenges: [Challenge]) -> List<Text> {
  var remarks = List<Text>()
  for corner in 1..=last_corner {
    for asked in challenges.filter(challenge => challenge.corner == corner) {
      remarks.push("  At corner {corner}, {asked.who.called} truly needed {asked.needed}.")
    }

    if walk.earlier.get(corner - 1)?.raised is some(blocks) {
      remarks.push("  At corner {corner}, you raised {blocks}.")
    }
  }

  remarks
}

fn expected_lies(walk: Walk, challenges: [Challenge], who: Musician, grief: Int) -> List<Text> {
  var made = challenges.filter(asked => asked.who == who).map(asked => (asked.corner, asked.said))
  for round in walk.rounds() { made.push((round.corner, round.bid_of(who).blocks)) }

  var lies = List<Text>()
  for (corner, said) in made.sorted_by(bid => bid.0) {
    needed = max(grief - corner, 0)
    if said != needed {
      lies.push_unique("At corner {corner}, said {said} and needed {needed}.")
    }
  }

  lies
}

// The test keeps its own list of challenges, so it doesn't forget whatever the walk does.
test "however you go back and forth, every truth stays in the bids, and each lie is told once" (
  drawn: AnyDeal,
  detours: List<Detour>,
  last_passes: Few,
) {
  var game = Game { ..Game(0), walk: Walk(drawn.deal()) }, challenges = List<Challenge>()
  for detour in detours {
    for _ in 0..detour.passes { _ = game.answer("pass") }
    (who, corner) = (drawn.griefs.band.members[detour.asked], game.walk.round.corner)
    said = game.walk.round.bids[detour.asked].blocks
    if game.answer("ask {who.called}").contains("You fall in beside") {
      needed = max(drawn.griefs.musicians[detour.asked] - corner, 0)
      challenges.push(Challenge { corner, who, said, needed })
    }

    for _ in 0..detour.backs { _ = game.answer("back") }
    if detour.raises { _ = game.answer("raise {game.walk.round.smallest_raise()}") }
    remarks = game.answer("bids").lines().filter(line => line.starts_with("  At corner"))
    expect remarks.join("\n") == expected_remarks(game.walk, challenges).join("\n")
  }

  for _ in 0..last_passes { _ = game.answer("pass") }
  walk_what_is_owed(edit game)
  repast = repast_after(game, [])
  for seat, who in drawn.griefs.band.members {
    lies = expected_lies(game.walk, challenges, who, drawn.griefs.musicians[seat])
    expect lies_in(repast, :musician(who)) == lies
    expect confession_in(repast, :musician(who))
      .ends_with(if lies.is_empty() { "told a lie." } else { "\"" })
  }
}

test "after any walk, no stray key or street move costs you the guess, except pass in full" (
  drawn: AnyDeal,
  steps: List<Step>,
  number: u32,
) {
  var game = Game { ..Game(number), walk: walk_after(drawn.deal(), steps) }
  walk_what_is_owed(edit game)
  _ = game.answer("call")

  var lines = steps.filter(step => step is not :pass).map(step => step.line()) + ["call"]
  for key in 0..128 {
    if u8(key) is not '1'..='9' { lines.push("{Char(u8(key))}") }  // Those name a corner.
  }

  costly = lines.filter(line => {
    var after = copy game
    after.answer(line).contains("ready at corner") or after != game
  })

  expect costly == []
}

test "however you go on from the call, you hear the reasons once" {
  lines: List<Str> = each(["5", "quit"], ["pass", "no"], ["quit"], ["bids", "no", "5"], [])
  var game = sample_game(), text = game.answer("call")
  for line in lines { text += game.answer(line) }
  if not game.is_over() { text += game.leave() }  // The input has ended.
  expect text.count(reckoning.tell(walk_with().call(), 0)) == 1
}

test "leaving before the call gives nothing away" {
  var quitting = sample_game(), cut_off = sample_game()
  expect quitting.answer("quit") == "\n" + guide.farewell
  expect cut_off.leave() == guide.farewell
}

test "help, a slip and asking about yourself get the same words on every walk of a band" (
  drawn: AnyDeal,
  steps: List<Step>,
  number: u32,
) {
  deal = drawn.deal()
  var game = Game { ..Game(number), walk: walk_after(deal, steps) }
  [a, b, c, d, e] = deal.griefs.band.members.map(who => who.called) else panic("there are five")
  for (line, reply) in [
    ("help", guide.help),
    ("habits", guide.habits(deal.griefs.band)),
    ("pas", "Nobody quite caught that.\n\n"),
    ("yes", "Nobody quite caught that.\n\n"),
    ("guests", "Nobody quite caught that.\n\n"),
    ("regulars", "Nobody quite caught that.\n\n"),
    ("raise", paragraphs(street.raise_range(game.walk.round))),
    ("ask", "Ask whom? There's {a}, {b}, {c}, {d} and {e}.\n\n"),
    ("ask me", "You're fine. You've been telling everybody so all morning.\n\n"),
  ] {
    expect game.answer(line) == "\n" + reply + street.prompt(game.walk.view())
  }
}
