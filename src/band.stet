// The musicians, and the habit by which each turns a true need into a bid. A habit depends on
// nothing but its Situation, which is why it holds from walk to walk.

pub table Musician | called: Str  | instrument: Str {
  cleo             | "Cleo"       | "trombone"
  royal            | "Royal"      | "tuba"
  junie            | "Junie"      | "drum"
  odile            | "Miss Odile" | "clarinet"
  desmond          | "Desmond"    | "sax"
  tasha            | "Tasha"      | "trumpet"
  yvette           | "Yvette"     | "tambourine"
  alcide           | "Mr. Alcide" | "banjo"
}

// The five who walk together. Whoever is listed first opens the first corner. A band with guests is
// named for the two who join Tasha, Royal and Junie.
pub table Band   | members: [Musician; 5] {
  regulars       | [:cleo, :royal, :junie, :odile, :desmond]
  odile_desmond  | [:tasha, :royal, :junie, :odile, :desmond]
  odile_yvette   | [:tasha, :royal, :junie, :odile, :yvette]
  odile_alcide   | [:tasha, :royal, :junie, :odile, :alcide]
  desmond_yvette | [:tasha, :royal, :junie, :desmond, :yvette]
  desmond_alcide | [:tasha, :royal, :junie, :desmond, :alcide]
  yvette_alcide  | [:tasha, :royal, :junie, :yvette, :alcide]
}

// The two kinds of walk.
pub type Kind = regulars | guests

pub fn Band.kind(self) -> Kind {
  if self is :regulars { :regulars } else { :guests }
}

// A place among a band's members. Griefs, bids and speaking orders go by seat, so whoever is absent
// can't have any.
pub type Seat = Int where 0 <= it < 5

pub const seats: [Seat; 5] = [0, 1, 2, 3, 4]

pub fn Band.has(self, who: Musician) -> Bool { @members.has(who) }

pub fn Band.seat_of(self, who: Musician) -> Seat {
  proved require @has(who)
  claim every seat in 0..5 { (@members[seat] == who) == (seat == result) }

  @members.find(who) else panic("{who.called} is in the band")
}

pub const last_corner = 10

pub type Corner = Int where 1 <= it <= last_corner

// The slow blocks that one person still needs.
pub type Need = Int where 0 <= it < last_corner

// A number that's said aloud. The largest is two people's needs together.
pub type Blocks = Int where 0 <= it < 2 * last_corner

// How many corners after a musician the leader is ready. It's negative if the leader is ready
// first.
pub type Lag = Int where -last_corner < it < last_corner

// What a musician knows when it's their turn to bid.
pub data Situation {
  corner: Corner,
  need: Need,
  leader_need: Need,
  leader_lag: Lag,
  promised: Need?,     // what's left of the leader's raise, if one stands
  highest: Blocks,     // the highest bid so far at this corner, counting the leader's
  last: Blocks,        // the last number that anyone said, even at the corner before
  need_before: Need?,  // the true need of the musician just before, if there's one at this corner
}

pub data Bid { blocks: Blocks, shows_tell: Bool = false }

pub fn bid(who: Musician, situation: Situation) -> Bid {
  proved require if who is :yvette { situation.need_before is not none }

  // Those who are ready never look as if they weren't.
  claim if who is :royal | :junie and situation.need == 0 { not result.shows_tell }

  // Royal never bids high, and polishes his horn exactly when he bids low.
  claim if who is :royal {
    result.blocks <= situation.need and result.shows_tell == (result.blocks < situation.need)
  }

  // Junie echoes, and holds his handkerchief exactly when the echo is too short for him.
  claim if who is :junie {
    result.blocks == situation.last and result.shows_tell == (result.blocks < situation.need)
  }

  // Cleo comes to your shoulder exactly when she bids high, and the extra is what you need.
  claim if who is :cleo {
    result.shows_tell == (result.blocks != situation.need)
      and result.blocks - situation.need
        == if result.shows_tell { situation.leader_need } else { 0 }
  }

  // Miss Odile never bids low, and Desmond never bids high.
  claim if who is :odile { result.blocks >= situation.need }
  claim if who is :desmond { result.blocks <= situation.need }

  // Tasha's bid and her tell, taken together, say just how much later than her you're ready.
  claim if who is :tasha {
    situation.leader_lag == (if result.shows_tell { result.blocks } else { -result.blocks })
      and result.shows_tell == (situation.leader_lag > 0)
  }

  // Yvette never says anything but what somebody else truly needs.
  claim if who is :yvette {
    result.blocks == situation.need_before and not result.shows_tell
  }

  // Mr. Alcide never strums over a lie, or without a raise, and he never asks unless he strums.
  claim if who is :alcide {
    if result.shows_tell {
      result.blocks == situation.need and situation.promised is not none
    } else {
      result.blocks == 0
    }
  }

  // Once the leader has asked for enough for them both, nobody has a reason to fib, except those
  // whose bids were never about their own need.
  claim if who is not :junie | :tasha | :yvette and situation.promised is some(promised) {
    if max(situation.need, situation.leader_need) <= promised <= situation.highest {
      result.blocks == situation.need
    }
  }

  match who {
    :cleo => carry_the_leader(situation)
    :royal => save_face(situation)
    :junie => echo(situation)
    :odile => ask_for_one_more(situation)
    :desmond => hurry(situation)
    :tasha => mind_the_gap(situation)
    :yvette => Bid { blocks: situation.need_before else panic("Yvette never opens a corner") }
    :alcide => wait_to_be_offered(situation)
  }
}

// If nobody has asked for enough for the leader yet, Cleo adds the leader's blocks to her own.
fn carry_the_leader(situation: Situation) -> Bid {
  if situation.highest >= situation.leader_need { return Bid { blocks: situation.need } }
  Bid { blocks: situation.need + situation.leader_need, shows_tell: true }
}

// Royal won't be seen to need the most. If nobody has asked for as much yet, he knocks two off.
fn save_face(situation: Situation) -> Bid {
  if situation.highest >= situation.need { return Bid { blocks: situation.need } }
  Bid { blocks: max(situation.need - 2, 0), shows_tell: true }
}

fn echo(situation: Situation) -> Bid {
  Bid { blocks: situation.last, shows_tell: situation.last < situation.need }
}

// Miss Odile asks for one more than the leader needs, even when that's none, unless she needs more.
fn ask_for_one_more(situation: Situation) -> Bid {
  if situation.raise_covers(situation.leader_need) { return Bid { blocks: situation.need } }
  Bid { blocks: max(situation.need, situation.leader_need + 1) }
}

// Desmond starts with the truth, and then counts two for every block that's walked.
fn hurry(situation: Situation) -> Bid {
  if situation.raise_covers(situation.need) { return Bid { blocks: situation.need } }
  Bid { blocks: max(situation.need - (situation.corner - 1), 0) }
}

// Tasha bids the blocks that one of you would walk alone, and takes your arm if that would be you.
fn mind_the_gap(situation: Situation) -> Bid {
  Bid { blocks: situation.leader_lag.abs(), shows_tell: situation.leader_lag > 0 }
}

// Mr. Alcide asks for nothing that the leader hasn't already promised.
fn wait_to_be_offered(situation: Situation) -> Bid {
  if not situation.raise_covers(situation.need) { return Bid { blocks: 0 } }
  Bid { blocks: situation.need, shows_tell: true }
}

fn Situation.raise_covers(self, need: Need) -> Bool {
  @promised is some(promised) and promised >= need
}
