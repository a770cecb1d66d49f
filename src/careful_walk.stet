// The proof that every walk can be read. This code knows the deal, so its claims hold it to making
// just the moves that the reader chooses.
import ./band { Seat, last_corner, seats }
import ./deal { Deal, does_yvette_follow }
import ./reader { asked, is_ready, next_move, own_grief }
import ./walk { Ending, Walk }

pub fn read_carefully(deal: Deal) -> Ending {
  claim terminates
  claim never panics
  claim succeeds and result.verdict == :just_right and result.griefs == deal.griefs
  claim succeeds and own_grief(result.rounds[0], result.truths) == deal.griefs.leader

  claim before Walk.challenge(walk, who) {
    next_move(walk.earlier, walk.round, walk.truths) == :ask(who)
  }

  claim before Walk.pass(walk) { next_move(walk.earlier, walk.round, walk.truths) == :pass }
  claim before Walk.call(walk) { next_move(walk.earlier, walk.round, walk.truths) == :call }
  claim before Walk.raise(walk, blocks) {
    next_move(walk.earlier, walk.round, walk.truths) == :raise_one and blocks == 1
  }

  claim Walk.back never called
  claim succeeds and last Walk.call returned ending and identical(result, ending)

  var walk = Walk(deal)
  loop {
    invariant walk.griefs() == deal.griefs and is_on_course(walk)
    decreases last_corner - walk.round.corner + walk.words_left

    proof calls_at_the_right_corner(walk)
    match next_move(walk.earlier, walk.round, walk.truths) {
      :ask(who) => { _ = walk.challenge(who) }
      :pass => walk.pass()
      :raise_one => walk.raise(1)
      :call => return walk.call()
    }
  }
}

// The quiet words have gone as planned, nothing is owed, and the right corner hasn't gone by.
spec fn is_on_course(walk: Walk) -> Bool {
  plan = asked(walk.earlier.first() else walk.round)
  told_here = walk.truths[walk.round.corner - 1]
  spent = min(walk.earlier.size + if told_here is none { 0 } else { 1 }, 3)
  walk.words_left == 3 - spent
    and (every at in 0..min(walk.earlier.size, 3) { walk.truths[at]?.who == plan[at] })
    and (told_here is none or walk.earlier.size < 3 and told_here?.who == plan[walk.earlier.size])
    and (every at, truth in walk.truths { at < walk.round.corner or truth is none })
    and walk.round.blocks_owed() == 0
    and (walk.round.promised is not none)
      == (walk.round.band.has(:alcide) and walk.round.corner > 1)
    and 4 <= walk.griefs().right_corner()
    and walk.round.corner <= walk.griefs().right_corner()
}

proof fn calls_at_the_right_corner(walk: Walk) {
  require is_on_course(walk)
  claim (next_move(walk.earlier, walk.round, walk.truths) == :call)
    == (walk.round.corner == walk.griefs().right_corner())
  claim if walk.earlier.size > 0 {
    own_grief(walk.earlier[0], walk.truths) == walk.griefs().leader
  }

  if walk.earlier.size > 0 { finds_own_grief(walk) }
  if walk.earlier.size >= 3 {
    // Once the quiet words are spent, the reader is right about each of the five.
    prove every seat in seats {
      is_ready(seat, walk.earlier, walk.round, walk.truths)
        == (walk.griefs().musicians[seat] <= walk.round.corner)
    } by {
      reads_musician(walk, seat)
    }
  }
}

proof fn finds_own_grief(walk: Walk) {
  require is_on_course(walk) and walk.earlier.size > 0
  claim own_grief(walk.earlier[0], walk.truths) == walk.griefs().leader

  hears_yvette(walk, 0)
}

proof fn reads_musician(walk: Walk, seat: Seat) {
  require is_on_course(walk) and walk.earlier.size >= 3
  claim is_ready(seat, walk.earlier, walk.round, walk.truths)
      == (walk.griefs().musicians[seat] <= walk.round.corner) by {
    cases walk.round.band
  }

  hears_yvette(walk, seat)
}

// At the first corner, Yvette gives the true need of whoever she follows, and that isn't Royal.
proof fn hears_yvette(walk: Walk, seat: Seat) {
  require walk.earlier.size > 0

  spec first = walk.earlier[0]
  claim first.band == walk.round.band and first.corner == 1
  claim if does_yvette_follow(first.band.members[seat], first.order, first.band) {
    first.band.has(:yvette) and first.bid_of(:yvette).blocks == walk.griefs().musicians[seat] - 1
  }

  claim if first.band is :odile_yvette {
    does_yvette_follow(:tasha, first.order, first.band)
      or does_yvette_follow(:odile, first.order, first.band)
      or does_yvette_follow(:junie, first.order, first.band)
  }
}
