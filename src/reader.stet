// One careful way to read the band. The game never runs it. It's given only the rounds, which hold
// what a player has seen and heard, and careful_walk.stet proves that it always wins.
import ./band { Musician }
import ./walk { Round }

pub type Move = ask(Musician) | pass | call

// Who gets the quiet word at each of the first three corners.
pub const asked: [Musician; 3] = [:cleo, :odile, :junie]

pub fn next_move(earlier: [Round], now: Round) -> Move {
  if earlier.size < asked.size {
    return if now.truth is none { :ask(asked[earlier.size]) } else { :pass }
  }

  // At the first corner, Desmond is still telling the truth.
  desmond = 1 + earlier[0].bid_of(:desmond).blocks
  cleo = 1 + true_need(earlier[0])
  odile = 2 + true_need(earlier[1])
  junie = 3 + true_need(earlier[2])
  others_ready = max(max(max(desmond, cleo), max(odile, junie)), own_grief(earlier[0]))

  // That leaves Royal, whose horn gives him away for nothing.
  royal = now.bid_of(:royal)
  if now.corner >= others_ready and royal.blocks == 0 and not royal.shows_tell {
    :call
  } else {
    :pass
  }
}

// At the first corner, Cleo is carrying the leader.
pub fn own_grief(first: Round) -> Int { 1 + first.bid_of(:cleo).blocks - true_need(first) }

fn true_need(round: Round) -> Int { round.truth?.need else panic("a quiet word was spent here") }
