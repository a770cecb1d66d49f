// The records of what the leader has seen and heard. None of them holds a grief.
import ./band { Band, Bid, Blocks, Corner, Musician, Need, last_corner }
import ./deal { Order }

// What a quiet word brought out. The challenged bid is kept because the corner's round may not have
// it: a musician can bid another there once the leader has gone back and raised.
pub data Truth { who: Musician, challenged_bid: Blocks, need: Need }

// By corner. These are no part of a Round, because going back drops a round, but what the leader
// was told there can't be unheard.
pub type Truths = [Truth?; last_corner]

// All that was said aloud at one corner.
pub data Round {
  band: Band,
  corner: Corner,
  promised: Need?,  // what's left of an earlier raise, which is the leader's opening bid
  order: Order,
  bids: [Bid; 5],  // by seat
  raised: Need? = none,
}

pub fn Round.bid_of(self, who: Musician) -> Bid {
  require @band.has(who)

  @bids[@band.seat_of(who)]
}

pub fn Round.speakers(self) -> List<Musician> { @order.map(seat => @band.members[seat]) }

pub fn Round.last_bid(self) -> Blocks { @bids[@order[4]].blocks }

// The blocks that the leader has promised, and that haven't been walked yet.
pub fn Round.blocks_owed(self) -> Need { @promised else 0 }

// A raise has to top both the last bid and the leader's own.
pub fn Round.smallest_raise(self) -> Int { max(@last_bid(), @blocks_owed()) + 1 }

pub fn Round.blocks_to_gate(self) -> Need { last_corner - @corner }

// All that the leader can see at a corner.
pub data View { round: Round, words_left: Size, is_word_spent_here: Bool, is_crowd_leaving: Bool }
