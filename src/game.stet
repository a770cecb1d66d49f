// The conversation with the player: one line in, and some whole lines out. It uses no ports.
import ./band { Corner, Kind, last_corner }
import ./command { Command }
import ./deal { Deal }
import ./finale
import ./guide
import ./memories { Memories }
import ./prose { wording_of }
import ./reckoning
import ./street
import ./tally
import ./walk { Ending, Refusal, Walk }

type Stage =
  | walking
  | guessing(Ending)  // the call is made, and the player is asked for their own grief
  | between_walks
  | over

pub type Game { number: u32, walk: Walk, memories: Memories, stage: Stage = :walking }

pub fn Game.new(number: u32, kind: Kind = :regulars) -> Game {
  Game { number, walk: Walk(Deal.numbered(number, kind)), memories: Memories(wording_of(number)) }
}

pub fn Game.is_over(self) -> Bool { @stage is :over }

pub fn Game.opening(self) -> Text {
  band = @walk.round.band
  guide.title(@number, band.kind()) + guide.introduction(band) + @corner() + @prompt()
}

// Whether a command is one that the rules let the player carry out just now.
spec fn Game.allows(self, command: Command) -> Bool {
  round = @walk.round
  promised = round.promised else 0
  match (@stage, command) {
    (_, :quit) => true
    (:walking, :pass | :short_pass) => round.corner < last_corner
    (:walking, :back) => @walk.may_go_back()
    (:walking, :raise(some(blocks))) => blocks > round.bids[round.order[4]].blocks
      and blocks > promised
      and round.corner + blocks <= last_corner
    (:walking, :ask(some(:musician(who)))) =>
      round.band.has(who) and @walk.words_left > 0 and @walk.truths[round.corner - 1] is none
    (:walking, :call) => promised == 0
    (:guessing(_), :number(corner)) => 1 <= corner <= last_corner
    (:guessing(_), :pass) => true
    (:between_walks, :yes | :walk_with(_) | :no) => true
    else => false
  }
}

pub fn Game.answer(edit self, line: Str) -> Text {
  spec is_move = command.parse(line) is some(typed) and (old self).allows(typed)

  // A slip, a refused move or a look at the help changes nothing at all, and no move is ignored.
  claim if old @stage is not :over { identical(self, old self) == not is_move }

  reply = match command.parse(line) {
    some(:bids) => tally.table_of(@walk.round.band, @walk.rounds(), @walk.truths)
    some(:habits) => guide.habits(@walk.round.band)
    some(:help) => guide.help
    some(:quit) => @leave()
    some(command) => @obey(command)
    none => guide.not_understood()
  }

  "\n" + reply + @prompt()
}

// Someone who leaves just after the call still hears the reasons.
pub fn Game.leave(edit self) -> Text {
  unsaid = if @stage is :guessing(ending) { reckoning.tell(ending, @number) } else { "" }
  @stage = :over
  unsaid + guide.farewell
}

fn Game.obey(edit self, command: Command) -> Text {
  proved require command is not :quit
  claim identical(self, old self) == not (old self).allows(command)

  match @stage {
    :walking => @move(command) catch Refusal(refusal) { street.refused(refusal, @walk.round) }
    :guessing(ending) => @guess(command, ending)
    :between_walks => match command {
      :yes => @walk_again(@walk.round.band.kind())
      :walk_with(kind) => @walk_again(kind)
      :no => @leave()
      else => guide.not_understood()
    }
    :over => panic("nothing is read once the game is over")
  }
}

fn Game.move(edit self, command: Command) -> Text {
  // Only the call ends a walk, and only a quiet word uses up a memory.
  claim if command is not :call { identical(@stage, old @stage) }
  claim if command is not :ask(_) or fails { @memories == old @memories }

  match command {
    :pass | :short_pass => {
      @walk.pass()
      @corner()
    }
    :back => {
      @walk.back()
      street.went_back() + @corner()
    }
    :raise(some(blocks)) => {
      @walk.raise(blocks)
      street.raised(blocks) + @corner()
    }
    // A bare number is most likely meant as a bid. But a raise can't be taken back, so the game
    // doesn't guess, and only says how to make one.
    :raise(none) | :number(_) => street.how_to_raise(@walk.round)
    :ask(some(:musician(who))) => {
      need = @walk.challenge(who)
      street.truth(who, @walk.round, need) + @memories.tell(who)
    }
    :ask(some(:leader)) => street.asked_yourself()
    :ask(none) => street.ask_whom(@walk.round.band)
    :call => {
      ending = @walk.call()
      @stage = :guessing(ending)
      finale.outcome(ending) + reckoning.question()
    }
    else => guide.not_understood()
  }
}

fn Game.guess(edit self, command: Command, ending: Ending) -> Text {
  reaction = match command {
    :number(number) if Corner.of(number) is some(corner) => reckoning.judge(corner, ending.griefs)
    :pass => ""
    else => return guide.not_understood()
  }

  @stage = :between_walks
  reaction + reckoning.tell(ending, @number)
}

fn Game.walk_again(edit self, kind: Kind) -> Text {
  last_band = @walk.round.band
  @number +%= 1  // After the last number, the walks start over.
  @walk = Walk(Deal.numbered(@number, kind))
  @stage = :walking
  guide.title(@number, kind) + guide.another_walk(last_band, @walk.round.band) + @corner()
}

fn Game.corner(self) -> Text { street.corner(@walk.view(), wording_of(@number)) }

fn Game.prompt(self) -> Text {
  match @stage {
    :walking => street.prompt(@walk.view())
    :guessing(_) => reckoning.guess_prompt
    :between_walks => reckoning.again_prompt
    :over => ""
  }
}

// This is a proof, and is never run. Until the call, an answer depends only on what the leader can
// see, so two games that look alike answer in the same words, whatever their numbers and griefs.
pub fn hides_the_griefs(take one: Game, take other: Game, line: Str) -> Bool fails nothing {
  claim result

  if one.stage is not :walking or other.stage is not :walking { return true }
  if wording_of(one.number) != wording_of(other.number) { return true }
  if one.memories != other.memories or not look_alike(one.walk, other.walk) { return true }
  answers = (one.answer(line), other.answer(line))

  // The next corner, or the truth from a quiet word, may fairly tell the two apart.
  if not look_alike(one.walk, other.walk) { return true }
  if one.stage is :guessing(_) { return other.stage is :guessing(_) }

  // The prover needs the moves one at a time.
  spec typed = command.parse(line)
  prove if typed is some(:pass | :short_pass) { answers.0 == answers.1 }
  prove if typed is some(:back) { answers.0 == answers.1 }
  prove if typed is some(:raise(_)) { answers.0 == answers.1 }
  prove if typed is some(:ask(_)) { answers.0 == answers.1 }
  prove if typed is some(:call) { answers.0 == answers.1 }
  prove answers.0 == answers.1
  prove if typed is some(:ask(_)) { one.memories == other.memories }
  prove one.memories == other.memories
  prove if typed is some(:quit) { one.stage is :over and other.stage is :over }
  prove if typed is not some(:quit) { one.stage is :walking and other.stage is :walking }
  answers.0 == answers.1 and one.memories == other.memories and one.stage == other.stage
}

fn look_alike(one: Walk, other: Walk) -> Bool {
  one.view() == other.view() and one.earlier == other.earlier and one.truths == other.truths
}
