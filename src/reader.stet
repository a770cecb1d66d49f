// One careful way to read the band. The game never runs it. It's here to show that every walk can
// be read, and since the griefs are private to the walk, it knows only what a player would.
import ./band { Bid, last_corner }
import ./deal { Deal }
import ./walk { Ending, Walk }

pub data Reading { ending: Ending, own_grief: Int }

pub fn read_carefully(take deal: Deal) -> Reading {
  claim terminates
  claim never panics
  claim succeeds and result.ending.verdict == :just_right
  claim succeeds and result.own_grief == old deal.griefs.leader

  var walk = Walk(deal)

  // At the first corner, Desmond is still telling the truth, and Cleo is carrying the leader.
  desmond = 1 + walk.round.bid_of(:desmond).blocks
  cleo_need = walk.challenge(:cleo)
  own_grief = 1 + walk.round.bid_of(:cleo).blocks - cleo_need

  walk.pass()
  odile = 2 + walk.challenge(:odile)
  walk.pass()
  junie = 3 + walk.challenge(:junie)

  // That leaves Royal, whose horn gives him away for nothing.
  others_ready = max(max(max(desmond, 1 + cleo_need), max(odile, junie)), own_grief)
  while walk.round.corner < others_ready or not is_royal_ready(walk.round.bid_of(:royal)) {
    decreases last_corner - walk.round.corner

    walk.pass()
  }

  Reading { ending: walk.call(), own_grief }
}

fn is_royal_ready(bid: Bid) -> Bool { bid.blocks == 0 and not bid.shows_tell }
