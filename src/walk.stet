// The rules of one walk. The griefs are private to this module until the leader makes the call, so
// the code that describes a walk in progress has no way to give them away.
import ./band { Bid, Blocks, Corner, Musician, Need, Situation, last_corner }
import ./deal { Deal, Griefs, Order, Person }

// All that was said at one corner.
pub data Round {
  corner: Corner,
  order: Order,
  bids: [Bid; 5],  // in the order of Musician.all
}

pub fn Round.bid_of(self, who: Musician) -> Bid { @bids[Int(who)] }

pub fn Round.last_bid(self) -> Blocks { @bid_of(@order[4]).blocks }

pub type Walk { deal: Deal, pub readonly round: Round, earlier: List<Round> = [] }

// Why a move isn't allowed.
pub type Refusal = at_the_gate

pub type Verdict =
  | too_soon(Person)  // who drops out
  | just_right
  | too_late(Int)  // by how many blocks

pub data Ending { verdict: Verdict, griefs: Griefs, rounds: List<Round> }

pub spec fn Walk.griefs(self) -> Griefs { @deal.griefs }

pub fn Walk.new(take deal: Deal) -> Walk {
  round = hear_bids(deal, 1, 0)
  Walk { deal, round }
}

// Goes around the band at one corner. `last_said` is the last number from the corner before.
fn hear_bids(deal: Deal, corner: Corner, last_said: Blocks) -> Round {
  order = deal.orders[corner - 1]
  var bids = [Bid { blocks: 0 }; 5], highest: Blocks = 0, last = last_said
  for who in order {
    bid = band.bid(who, Situation {
      corner,
      need: deal.griefs.need(:musician(who), corner),
      leader_need: deal.griefs.need(:leader, corner),
      promised: none,
      highest,
      last,
    })

    bids[Int(who)] = bid
    highest = max(highest, bid.blocks)
    last = bid.blocks
  }

  Round { corner, order, bids }
}

pub fn Walk.rounds(self) -> List<Round> { @earlier + [@round] }

// Walks one more slow block.
pub fn Walk.pass(edit self) {
  claim fails == (old @round.corner == last_corner)
  claim if fails { identical(self, old self) } else { @round.corner == old @round.corner + 1 }
  claim @deal == old @deal

  if @round.corner == last_corner { fail Refusal.at_the_gate }
  next = hear_bids(@deal, @round.corner + 1, @round.last_bid())
  @earlier.push(replace(edit @round, next))
}

// This only shows once the right corner has gone by, so it's no help in finding it.
pub fn Walk.is_crowd_leaving(self) -> Bool { @round.corner > @deal.griefs.right_corner() }

spec fn is_everyone_ready(griefs: Griefs, corner: Int) -> Bool {
  griefs.leader <= corner and every grief in griefs.musicians { grief <= corner }
}

// Calls the change from dirge to dance.
pub fn Walk.call(self) -> Ending {
  spec corner = @round.corner
  claim (result.verdict is :too_soon(_)) == not is_everyone_ready(@griefs(), corner)
  claim (result.verdict is :too_late(_)) == is_everyone_ready(@griefs(), corner - 1)

  // Nobody who was ready drops out.
  claim if result.verdict is :too_soon(person) { @griefs().of(person) > corner }

  griefs = @deal.griefs
  overshoot = @round.corner - griefs.right_corner()
  verdict: Verdict = if overshoot < 0 {
    :too_soon(griefs.deepest())
  } else if overshoot == 0 {
    :just_right
  } else {
    :too_late(overshoot)
  }

  Ending { verdict, griefs, rounds: @rounds() }
}
