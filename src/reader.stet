// One careful way to read the band. The game never runs it. It's given only the rounds and the
// truths, which a player has seen and heard, and careful_walk.stet proves that it always wins.
import ./band { Musician, Seat, seats }
import ./deal { does_yvette_follow }
import ./rounds { Round, Truth, Truths }

pub type Move = ask(Musician) | pass | raise_one | call

// Who gets the quiet word at each of the first three corners. Royal, Desmond and Mr. Alcide can be
// read without one. With both Miss Odile and Yvette that leaves four, but Yvette speaks for one.
pub fn asked(first: Round) -> [Musician; 3] {
  (band, order) = (first.band, first.order)
  match band {
    :regulars => [:cleo, :odile, :junie]
    :odile_desmond | :odile_alcide => [:tasha, :odile, :junie]
    :desmond_yvette | :yvette_alcide => [:tasha, :yvette, :junie]
    :desmond_alcide => [:tasha, :royal, :junie]  // There's a word to spare.
    :odile_yvette if does_yvette_follow(:tasha, order, band) => [:yvette, :odile, :junie]
    :odile_yvette if does_yvette_follow(:odile, order, band) => [:tasha, :yvette, :junie]
    :odile_yvette => [:tasha, :odile, :yvette]
  }
}

pub fn next_move(earlier: [Round], now: Round, truths: Truths) -> Move {
  // Mr. Alcide only speaks up while a raise stands, and a raise of one promises no more than a
  // pass.
  walk_on: Move = if now.band.has(:alcide) { :raise_one } else { :pass }
  if earlier.size < 3 {
    first = earlier.first() else now
    return if truths[now.corner - 1] is none { :ask(asked(first)[earlier.size]) } else { walk_on }
  }

  is_band_ready = seats.all(seat => is_ready(seat, earlier, now, truths))
  if is_band_ready and own_grief(earlier[0], truths) is some(grief) and grief <= now.corner {
    :call
  } else {
    walk_on
  }
}

// Whether a musician is known to be ready, once the quiet words are spent.
pub fn is_ready(seat: Seat, earlier: [Round], now: Round, truths: Truths) -> Bool {
  (who, bid) = (now.band.members[seat], now.bids[seat])
  match who {
    :royal => bid.blocks == 0 and not bid.shows_tell
    :alcide => bid.blocks == 0 and bid.shows_tell
    :desmond => 1 + earlier[0].bids[seat].blocks <= now.corner  // He began with the truth.
    else => {
      heard = need_at_first(who, earlier[0], truths).map(need => 1 + need)
        else need_told(who, truths[1]).map(need => 2 + need)
        else need_told(who, truths[2]).map(need => 3 + need)
      heard is some(corner) and corner <= now.corner
    }
  }
}

// At the first corner, Cleo is carrying the leader. Tasha gives the gap, and which way it runs.
pub fn own_grief(first: Round, truths: Truths) -> Int? {
  if first.band.has(:cleo) {
    return 1 + first.bid_of(:cleo).blocks - try need_told(:cleo, truths[0])
  }

  (hers, gap) = (1 + try need_at_first(:tasha, first, truths), first.bid_of(:tasha))
  if gap.shows_tell { hers + gap.blocks } else { hers - gap.blocks }
}

fn need_at_first(who: Musician, first: Round, truths: Truths) -> Int? {
  if does_yvette_follow(who, first.order, first.band) { return Int(first.bid_of(:yvette).blocks) }
  need_told(who, truths[0])
}

fn need_told(who: Musician, told: Truth?) -> Int? {
  truth = try told
  if truth.who == who { Int(truth.need) } else { none }
}
