// One careful way to read the band. The game never runs it. It's given only the rounds, which hold
// what a player has seen and heard, and careful_walk.stet proves that it always wins.
import ./band { Musician }
import ./deal { does_yvette_follow }
import ./walk { Round }

pub type Move = ask(Musician) | pass | raise_one | call

// Who gets the quiet word at each of the first three corners. Royal, Desmond and Mr. Alcide can be
// read without one. With both Miss Odile and Yvette that leaves four, but Yvette speaks for one.
pub fn asked(first: Round) -> [Musician; 3] {
  (band, order) = (first.band, first.order)
  match band {
    :regulars => [:cleo, :odile, :junie]
    :odile_desmond | :odile_alcide => [:tasha, :odile, :junie]
    :desmond_yvette | :yvette_alcide => [:tasha, :yvette, :junie]
    :desmond_alcide => [:tasha, :royal, :junie]  // There's a word to spare.
    :odile_yvette if does_yvette_follow(:tasha, order, band) => [:yvette, :odile, :junie]
    :odile_yvette if does_yvette_follow(:odile, order, band) => [:tasha, :yvette, :junie]
    :odile_yvette => [:tasha, :odile, :yvette]
  }
}

pub fn next_move(earlier: [Round], now: Round) -> Move {
  // Mr. Alcide only speaks up while a raise stands, and a raise of one promises no more than a
  // pass.
  walk_on: Move = if now.band.has(:alcide) { :raise_one } else { :pass }
  if earlier.size < 3 {
    first = earlier.first() else now
    return if now.truth is none { :ask(asked(first)[earlier.size]) } else { walk_on }
  }

  is_band_ready = now.band.members.all(who => is_ready(who, earlier, now))
  if is_band_ready and now.corner >= own_grief(earlier[0]) { :call } else { walk_on }
}

fn is_ready(who: Musician, earlier: [Round], now: Round) -> Bool {
  (first, bid) = (earlier[0], now.bid_of(who))
  match who {
    :royal => bid.blocks == 0 and not bid.shows_tell
    :alcide => bid.blocks == 0 and bid.shows_tell
    :desmond => now.corner >= 1 + first.bid_of(who).blocks  // He began with the truth.
    _ if earlier[2].truth?.who == who => now.corner >= 3 + true_need(earlier[2])
    _ if earlier[1].truth?.who == who => now.corner >= 2 + true_need(earlier[1])
    else => now.corner >= 1 + need_at_first(who, first)
  }
}

// At the first corner, Cleo is carrying the leader. Tasha gives the gap, and which way it runs.
pub fn own_grief(first: Round) -> Int {
  if first.band.has(:cleo) { return 1 + first.bid_of(:cleo).blocks - true_need(first) }
  gap = first.bid_of(:tasha)
  1 + need_at_first(:tasha, first) + if gap.shows_tell { gap.blocks } else { -gap.blocks }
}

// For someone who was either asked at the first corner, or spoken for by Yvette.
fn need_at_first(who: Musician, first: Round) -> Int {
  if first.truth?.who == who { true_need(first) } else { first.bid_of(:yvette).blocks }
}

fn true_need(round: Round) -> Int { round.truth?.need else panic("a quiet word was spent here") }
