// The bidding at one corner, with the proof that it keeps the band's habits.
import ./band { Bid, Blocks, Corner, Need, Seat, Situation }
import ./deal { Deal, Griefs }
import ./habits
import ./rounds { Round }

// Goes around the band at one corner. `carried_over` is the last bid of the corner before.
pub fn hear_bids(deal: Deal, corner: Corner, promised: Need?, carried_over: Blocks) -> Round {
  proved require corner > 1 or promised is none
  claim is_readable(result.bids, deal.griefs, corner)
  claim habits.are_kept(result, deal.griefs, carried_over)
  claim result == Round {
    band: deal.griefs.band,
    corner,
    promised,
    order: deal.orders[corner - 1],
    bids: result.bids,
  }

  order = deal.orders[corner - 1]
  var bids = [Bid { blocks: 0 }; 5], highest: Blocks = promised else 0
  var last: Blocks = promised else carried_over, need_before: Need? = none
  prove every i in 0..5 {
    every j in 0..i { order[i] != order[j] }
  }

  for turn, seat in order {
    spec so_far = Round { band: deal.griefs.band, corner, promised, order, bids }

    invariant every i in 0..turn { habits.is_kept(so_far, i, deal.griefs, carried_over) }
    invariant last == habits.last_spoken(so_far, turn, carried_over)
    invariant need_before == habits.need_before(so_far, turn, deal.griefs)
    invariant every blocks: Need {
      (highest < blocks) == (blocks > 0 and habits.has_nobody_asked(so_far, turn, blocks))
    }

    invariant every i in 0..turn { gives_sign(order[i], bids[order[i]], deal.griefs, corner) }

    who = deal.griefs.band.members[seat]
    need = deal.griefs.need(:musician(who), corner)
    bid = band.bid(who, Situation {
      corner,
      need,
      leader_need: deal.griefs.need(:leader, corner),
      leader_lag: deal.griefs.leader - deal.griefs.musicians[seat],
      promised,
      highest,
      last,
      need_before,
    })

    bids[seat] = bid
    highest = max(highest, bid.blocks)
    last = bid.blocks
    need_before = need

    // This bid keeps its habit, and changes nothing about those that came before it.
    spec with_bid = Round { ..so_far, bids }
    prove every i in 0..turn { bids[order[i]] == so_far.bids[order[i]] }
    prove habits.is_kept(with_bid, turn, deal.griefs, carried_over) by { cases who }
  }

  Round { band: deal.griefs.band, corner, promised, order, bids }
}

// Whether this is a true account of the corner after `before`, which is none for the first.
// It's opaque because a Walk claims it of every round, and most proofs only carry it from one move
// to the next. They needn't look inside, where there are five musicians' habits for each round.
pub spec fn follows(round: Round, before: Round?, griefs: Griefs) -> Bool {
  opaque
  (owed, carried_over) = match before {
    some(last) => (last.raised else last.promised else 0, last.bids[last.order[4]].blocks)
    none => (0, 0)
  }

  round.band == griefs.band
    and (round.promised else -1) == owed - 1
    and habits.are_kept(round, griefs, carried_over)
}

pub proof fn raise_changes_nothing_said(
  round: Round,
  raised: Need?,
  before: Round?,
  griefs: Griefs,
) {
  require follows(round, before, griefs)
  claim follows(Round { ..round, raised }, before, griefs)
}

// The signs in one corner's bids that a careful reader can always count on. They follow from
// `habits.are_kept`, which says exactly what's bid, but turn by turn and in terms of the bids
// before. These go by seat and hold in any speaking order, which is the form that careful_walk.stet
// needs. Without them its proofs have to work that out again, which takes a long search.
pub spec fn is_readable(bids: [Bid; 5], griefs: Griefs, corner: Corner) -> Bool {
  every seat in 0..5 { gives_sign(seat, bids[seat], griefs, corner) }
}

spec fn gives_sign(seat: Seat, bid: Bid, griefs: Griefs, corner: Corner) -> Bool {
  need = max(griefs.musicians[seat] - corner, 0)
  match griefs.band.members[seat] {
    :royal => (bid.blocks == 0 and not bid.shows_tell) == (need == 0)
    :cleo => corner > 1 or bid.blocks == need + griefs.leader - 1
    :desmond => corner > 1 or bid.blocks == need
    :tasha => griefs.leader
      == griefs.musicians[seat] + if bid.shows_tell { bid.blocks } else { -bid.blocks }
    :junie | :odile | :yvette | :alcide => true
  }
}
