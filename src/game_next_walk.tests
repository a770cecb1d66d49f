// Starting another walk, or leaving.
import ./deal { Deal }
import ./game { Game, play, sample_game, walk_in }
import ./guide
import ./reckoning
import ./sample { walk_with }
import ./walk { Walk }

test "the next walk has fresh words and a fresh memory" {
  var game = sample_game()
  expect play(edit game, ["ask cleo", "call", "pass", "yes"]).contains("ask NAME (3 left)")
  expect walk_in(game) == Walk(Deal.numbered(1))
  expect play(edit game, ["ask cleo"]).contains("when you quit")
  _ = play(edit game, ["call", "pass", "no"])
  expect game.is_over()
}

test "the next number is walked with guests or regulars, and yes keeps the kind" {
  var game = Game(7)
  expect play(edit game, ["call", "pass", "guests"]).contains(": guest walk 8 ")
  expect walk_in(game) == walk_in(Game(8, :guests))
  expect play(edit game, ["call", "pass", "yes"]).contains(": guest walk 9 ")
  expect walk_in(game) == walk_in(Game(9, :guests))
  expect play(edit game, ["call", "pass", "regulars"]).contains(": walk 10 ")
  expect walk_in(game) == walk_in(Game(10))
}

test "again starts the next walk" {
  var game = Game(7)
  expect play(edit game, ["call", "pass", "again"]).contains(": walk 8 ")
  expect walk_in(game) == walk_in(Game(8))
}

test "a memory isn't repeated when the kind of walk changes" (number: u32) {
  var game = Game(number), told = Set<Text>()
  for kind in ["guests", "regulars", "guests", "yes"] {
    told.add(game.answer("ask junie").split_text("\n\n")[1])
    _ = play(edit game, ["call", "pass", kind])
  }

  expect told.size == 4 and told.all(memory => memory.starts_with("\""))
}

test "there's a walk after the last number" {
  var game = Game(u32.max_value())
  expect play(edit game, ["call", "pass", "yes"]).contains("walk 0 ")
}

test "someone who quits just after the call still hears the reasons" {
  var game = sample_game()
  expect play(edit game, ["call", "quit"]).contains("Royal was ready at corner 6")
  expect game.is_over()
}

test "however you go on from the call, you hear the reasons once" {
  lines: List<Str> = each(["5", "quit"], ["pass", "no"], ["quit"], ["bids", "no", "5"], [])
  var game = sample_game(), text = game.answer("call")
  for line in lines { text += game.answer(line) }
  if not game.is_over() { text += game.leave() }  // The input has ended.
  expect text.count(reckoning.tell(walk_with().call(), 0)) == 1
}

test "leaving before the call gives nothing away" {
  var quitting = sample_game(), cut_off = sample_game()
  expect quitting.answer("quit") == "\n" + guide.farewell
  expect cut_off.leave() == guide.farewell
}
