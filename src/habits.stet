// Each musician's habit, in the words of the `habits` page. Only proofs use this. It's kept apart
// from band.stet on purpose, so that one slip can't change both.
import ./band { Band, Bid }
import ./deal { Griefs, Turn }
import ./rounds { Round }

// `carried_over` is the last bid of the corner before.
pub spec fn are_kept(round: Round, griefs: Griefs, carried_over: Int) -> Bool {
  every turn in 0..5 { is_kept(round, turn, griefs, carried_over) }
}

// Whether the musician who speaks at this turn bids, and shows a tell, just as the page says.
pub spec fn is_kept(round: Round, turn: Turn, griefs: Griefs, carried_over: Int) -> Bool {
  seat = round.order[turn]
  bid = round.bids[seat]
  need = max(griefs.musicians[seat] - round.corner, 0)
  yours = max(griefs.leader - round.corner, 0)
  says_no_more(bid)
    and speaks_in_turn(round, turn, griefs.band)
    and match griefs.band.members[seat] {
      :cleo if yours > 0 and has_nobody_asked(round, turn, yours) =>
        bid.blocks == need + yours and bid.shows_tell
      :royal if need > 0 and has_nobody_asked(round, turn, need) =>
        bid.blocks == max(need - 2, 0) and bid.shows_tell
      :junie => {
        last = last_spoken(round, turn, carried_over)
        bid.blocks == last and bid.shows_tell == (last < need)
      }
      :odile if not is_raise_enough(round, yours) => is_plain(bid, max(need, yours + 1))
      :desmond if not is_raise_enough(round, need) => {
        at_first = griefs.musicians[seat] - 1
        is_plain(bid, max(at_first - 2 * (round.corner - 1), 0))
      }
      :tasha => {
        hers = griefs.musicians[seat]
        bid.blocks == max(hers, griefs.leader) - min(hers, griefs.leader)
          and bid.shows_tell == (griefs.leader > hers)
      }
      :yvette => need_before(round, turn, griefs) is some(theirs) and is_plain(bid, theirs)
      :alcide if is_raise_enough(round, need) => bid.blocks == need and bid.shows_tell
      :alcide => is_plain(bid, 0)
      else => is_plain(bid, need)
    }
}

// Two rounds that begin alike, and keep the habits, agree for any number of turns.
pub proof fn leave_no_choice(
  one: Round,
  other: Round,
  griefs: Griefs,
  carried_over: Int,
  turns: Size,
) {
  require turns <= 5
  require one.corner == other.corner and one.promised == other.promised and one.order == other.order
  require are_kept(one, griefs, carried_over) and are_kept(other, griefs, carried_over)
  claim every turn in 0..turns { one.bids[one.order[turn]] == other.bids[one.order[turn]] }

  if turns > 0 { leave_no_choice(one, other, griefs, carried_over, turns - 1) }
}

spec fn speaks_in_turn(round: Round, turn: Turn, band: Band) -> Bool {
  match band.members[round.order[turn]] {
    :cleo | :tasha => round.corner > 1 or turn == 0
    :yvette => turn > 0 and (round.corner > 1 or band.members[round.order[turn - 1]] is not :royal)
    :alcide => turn == 4
    else => true
  }
}

// A field that's added to Bid would reach the screen and the reader, so it mustn't carry a hint.
spec fn says_no_more(bid: Bid) -> Bool {
  bid == Bid { blocks: bid.blocks, shows_tell: bid.shows_tell }
}

spec fn is_plain(bid: Bid, blocks: Int) -> Bool { bid.blocks == blocks and not bid.shows_tell }

// Whether nobody ahead of this turn, counting the leader, has asked for that many blocks.
pub spec fn has_nobody_asked(round: Round, turn: Int, blocks: Int) -> Bool {
  (round.promised is not some(promised) or promised < blocks) and every ahead in 0..5 {
    ahead >= turn or round.bids[round.order[ahead]].blocks < blocks
  }
}

pub spec fn last_spoken(round: Round, turn: Int, carried_over: Int) -> Int {
  if 1 <= turn <= 5 {
    round.bids[round.order[turn - 1]].blocks
  } else {
    round.promised else carried_over
  }
}

// The true need of the musician who speaks just before this turn. The leader is no musician.
pub spec fn need_before(round: Round, turn: Int, griefs: Griefs) -> Int? {
  if 1 <= turn <= 5 {
    max(griefs.musicians[round.order[turn - 1]] - round.corner, 0)
  } else {
    none
  }
}

spec fn is_raise_enough(round: Round, need: Int) -> Bool {
  round.promised is some(promised) and promised >= need
}
