// One walk, and the leader's moves. Whoever holds a Walk can learn its griefs by trying the call,
// so code that mustn't know them is given only the records in rounds.stet.
import ./band { Blocks, Musician, Need, last_corner }
import ./bidding { follows, hear_bids, is_readable, raise_changes_nothing_said }
import ./deal { Deal, Griefs, Person }
import ./habits
import ./rounds { Round, Truth, Truths, View }

pub const quiet_words = 3

pub type Walk {
  deal: Deal,
  pub readonly round: Round,
  pub readonly earlier: List<Round> = [],
  pub readonly words_left: Size = quiet_words,
  pub readonly truths: Truths = [none; last_corner],
}
  // Every truth was paid for with a quiet word, even at a corner that was backed out of.
  claim @truths.count(truth => truth is not none) + @words_left == quiet_words
  // No move loses or alters a truth that was paid for.
  claim every method {
    every at, truth in old @truths { truth is none or @truths[at] == truth }
  }
  claim every at, told in @truths {
    if told is some(truth) { is_true_need(truth.who, truth.need, @deal.griefs, at + 1) }
  }
  claim @round.band == @deal.griefs.band
  claim is_readable(@round.bids, @deal.griefs, @round.corner)
  // No promise can leave the leader stuck at the gate, unable to walk on or to call.
  claim @round.blocks_owed() <= @round.blocks_to_gate()
  claim every round in @earlier { round.blocks_owed() <= round.blocks_to_gate() }
  // There's a round for each corner so far, and in every one the band kept to its habits.
  claim @round.corner == @earlier.size + 1 and @round.raised is none
  claim follows(@round, @earlier.last(), @deal.griefs)
  claim every at, round in @earlier {
    round.corner == at + 1 and follows(round, @earlier.get(at - 1), @deal.griefs)
  }
  // The deal settles who speaks when, however often the leader comes to a corner.
  claim @round.order == @deal.orders[@round.corner - 1]
  claim every round in @earlier { round.order == @deal.orders[round.corner - 1] }
  // A corner's signs can still be read later on.
  claim every round in @earlier { is_readable(round.bids, @deal.griefs, round.corner) }

spec fn is_true_need(who: Musician, need: Int, griefs: Griefs, corner: Int) -> Bool {
  griefs.band.has(who) and every seat in 0..5 {
    if griefs.band.members[seat] == who { need == max(griefs.musicians[seat] - corner, 0) }
  }
}

// Why a move isn't allowed.
pub type Refusal =
  | at_the_gate
  | raise_too_small
  | raise_past_the_gate
  | blocks_owed
  | absent(Musician)
  | no_words_left
  | word_spent_here
  | crowd_leaving
  | came_by_raise
  | at_the_start

pub type Verdict =
  | too_soon(Person)  // who drops out
  | just_right
  | too_late(Blocks)  // by how many blocks

pub type Ending {
  pub readonly verdict: Verdict,
  pub readonly griefs: Griefs,
  pub readonly rounds: List<Round>,
  pub readonly truths: Truths,
}
  claim every at, round in @rounds { round.corner == at + 1 }

pub spec fn Walk.griefs(self) -> Griefs { @deal.griefs }

pub fn Walk.new(take deal: Deal) -> Walk {
  round = hear_bids(deal, 1, none, 0)
  Walk { deal, round }
}

pub fn Walk.rounds(self) -> List<Round> { @earlier + [@round] }

// Walks one more slow block.
pub fn Walk.pass(edit self) {
  claim fails == (old @round.corner == last_corner)
  claim if fails { identical(self, old self) } else { @round.corner == old @round.corner + 1 }
  claim if succeeds { @earlier == old @earlier + [old @round] }
  claim if succeeds { @round.blocks_owed() == max(old @round.blocks_owed() - 1, 0) }
  claim @words_left == old @words_left and @truths == old @truths and @deal == old @deal

  if @round.corner == last_corner { fail Refusal.at_the_gate }
  @walk_on(none)
}

// Bids in the leader's own name, which is a promise to walk that many blocks, and walks the first.
pub fn Walk.raise(edit self, blocks: Int) {
  claim succeeds == (old @round.smallest_raise() <= blocks <= old @round.blocks_to_gate())
  claim if fails {
    identical(self, old self)
  } else {
    @round.corner == old @round.corner + 1 and @round.blocks_owed() == blocks - 1
  }

  claim if succeeds {
    @earlier == old @earlier + [Round { ..old @round, raised: blocks }]
  }

  claim @words_left == old @words_left and @truths == old @truths and @deal == old @deal

  if blocks < @round.smallest_raise() { fail Refusal.raise_too_small }
  if blocks > @round.blocks_to_gate() { fail Refusal.raise_past_the_gate }
  @walk_on(blocks)
}

fn Walk.walk_on(edit self, raised: Need?) {
  proved require @round.corner < last_corner and (raised else 0) <= @round.blocks_to_gate()
  claim @earlier == old @earlier + [Round { ..old @round, raised }]
  claim @round.corner == old @round.corner + 1
  claim (@round.promised else -1) == (raised else old @round.blocks_owed()) - 1
  claim @words_left == old @words_left and @truths == old @truths and @deal == old @deal

  // A promise still stands, as a bid of none, at the corner where it runs out.
  owed = raised else @round.blocks_owed()
  promised: Need? = if owed > 0 { owed - 1 } else { none }
  proof raise_changes_nothing_said(@round, raised, @earlier.last(), @deal.griefs)
  @earlier.push(Round { ..@round, raised })
  prove every at, round in @earlier { follows(round, @earlier.get(at - 1), @deal.griefs) }
  @round = hear_bids(@deal, @round.corner + 1, promised, @round.last_bid())
}

// Takes back the last pass. A quiet word that was spent here stays spent.
pub fn Walk.back(edit self) {
  claim succeeds == (old self).may_go_back()
  claim if fails { identical(self, old self) } else { @earlier + [@round] == old @earlier }
  claim @words_left == old @words_left and @truths == old @truths and @deal == old @deal

  // No raise is undone, and no promised block is let off.
  claim every at, round in old @earlier { round.raised is none or @earlier.get(at) == round }
  claim if old @round.promised is some(blocks) {
    @round.corner + @round.blocks_owed() == old @round.corner + blocks
  }

  if @view().is_crowd_leaving { fail Refusal.crowd_leaving }
  if @earlier.last()?.raised is not none { fail Refusal.came_by_raise }
  @round = @earlier.pop() else fail Refusal.at_the_start
}

// The leader came here by a pass, and nobody has begun to go home.
pub spec fn Walk.may_go_back(self) -> Bool {
  @earlier.last() is some(before)
    and before.raised is none
    and not is_everyone_ready(@griefs(), @round.corner - 1)
}

// What's said at a corner depends only on the deal and on the raises before it. So whoever goes
// back, however far, and passes again, sees the same bids and tells, whomever they ask on the way.
pub proof fn same_raises_same_bids(first: Walk, again: Walk, at: Size) {
  require first.deal == again.deal and at <= first.earlier.size and at <= again.earlier.size
  require every before in 0..at { first.earlier[before].raised == again.earlier[before].raised }
  claim first.round_at(at).bids == again.round_at(at).bids
  claim first.round_at(at).order == again.round_at(at).order
  claim first.round_at(at).promised == again.round_at(at).promised

  if at > 0 { same_raises_same_bids(first, again, at - 1) }
  carried_over = if at > 0 { first.earlier[at - 1].last_bid() } else { 0 }
  habits.leave_no_choice(first.round_at(at), again.round_at(at), first.griefs(), carried_over, 5)
}

spec fn Walk.round_at(self, at: Int) -> Round { @earlier.get(at) else @round }

// Spends a quiet word on one musician's bid. Nobody else hears, so no later bid changes.
pub fn Walk.challenge(edit self, who: Musician) -> Need {
  claim succeeds
    == (old @round.band.has(who) and old @words_left > 0 and old @truths[@round.corner - 1] is none)
  claim if fails {
    identical(self, old self)
  } else {
    is_true_need(who, result, @griefs(), @round.corner)
      and @words_left == old @words_left - 1
      and @earlier == old @earlier
      and @round == old @round
      and @truths[@round.corner - 1]
        == Truth { who, challenged_bid: @round.bid_of(who).blocks, need: result }
  }

  claim every at, truth in @truths { at + 1 == @round.corner or truth == (old @truths)[at] }
  claim @deal == old @deal

  if not @round.band.has(who) { fail Refusal.absent(who) }
  if @words_left == 0 { fail Refusal.no_words_left }
  if @is_word_spent_here() { fail Refusal.word_spent_here }
  need = @deal.griefs.need(:musician(who), @round.corner)
  @truths[@round.corner - 1] = Truth { who, challenged_bid: @round.bid_of(who).blocks, need }
  @words_left -= 1
  need
}

// A word that was spent on an earlier visit to this corner counts too.
fn Walk.is_word_spent_here(self) -> Bool { @truths[@round.corner - 1] is not none }

pub fn Walk.view(self) -> View {
  // The proof that griefs stay hidden lets the screen show whatever is in a view, so this gives all
  // of one. The crowd only leaves once the right corner has gone by, so it's no help in finding it.
  claim result == View {
    round: @round,
    words_left: @words_left,
    is_word_spent_here: @truths[@round.corner - 1] is not none,
    is_crowd_leaving: is_everyone_ready(@griefs(), @round.corner - 1),
  }

  View {
    round: @round,
    words_left: @words_left,
    is_word_spent_here: @is_word_spent_here(),
    is_crowd_leaving: @round.corner > @deal.griefs.right_corner(),
  }
}

spec fn is_everyone_ready(griefs: Griefs, corner: Int) -> Bool {
  griefs.leader <= corner and every grief in griefs.musicians { grief <= corner }
}

// Calls the change from dirge to dance.
pub fn Walk.call(self) -> Ending {
  spec corner = @round.corner
  claim fails == (@round.blocks_owed() > 0)
  claim if succeeds {
    (result.verdict is :too_soon(_)) == not is_everyone_ready(@griefs(), corner)
      and (result.verdict is :too_late(_)) == is_everyone_ready(@griefs(), corner - 1)
  }

  claim if succeeds {
    result.griefs == @griefs() and result.rounds == @earlier + [@round] and result.truths == @truths
  }

  // Nobody who was ready, or absent, drops out.
  claim if succeeds and result.verdict is :too_soon(person) {
    @griefs().has(person) and @griefs().of(person) > corner
  }

  // It's whoever needs longest, and in a tie it isn't the leader.
  claim if succeeds and result.verdict is :too_soon(person) {
    @griefs().has(person)
      and is_everyone_ready(@griefs(), @griefs().of(person))
      and (person is :leader) == every grief in @griefs().musicians { grief < @griefs().leader }
  }

  // A late call is told how far back the first corner was where everyone was ready.
  claim if succeeds and result.verdict is :too_late(blocks) {
    is_everyone_ready(@griefs(), corner - blocks)
      and not is_everyone_ready(@griefs(), corner - blocks - 1)
  }

  if @round.blocks_owed() > 0 { fail Refusal.blocks_owed }
  griefs = @deal.griefs
  overshoot = @round.corner - griefs.right_corner()
  verdict: Verdict = if overshoot < 0 {
    :too_soon(griefs.deepest())
  } else if overshoot == 0 {
    :just_right
  } else {
    :too_late(overshoot)
  }

  Ending { verdict, griefs, rounds: @rounds(), truths: @truths }
}
