const opening = Situation {
  corner: 1,
  need: 4,
  leader_need: 3,
  leader_lag: -1,
  promised: none,
  highest: 0,
  last: 0,
  need_before: none,
}

test "Cleo adds your blocks to hers until somebody has asked for enough" {
  expect bid(:cleo, Situation { ..opening, highest: 2 }) == Bid { blocks: 7, shows_tell: true }
  expect bid(:cleo, Situation { ..opening, highest: 3 }) == Bid { blocks: 4 }
  expect bid(:cleo, Situation { ..opening, leader_need: 0 }) == Bid { blocks: 4 }
}

test "Royal knocks two off unless somebody has asked for as much" {
  expect bid(:royal, Situation { ..opening, highest: 3 }) == Bid { blocks: 2, shows_tell: true }
  expect bid(:royal, Situation { ..opening, highest: 4 }) == Bid { blocks: 4 }
  expect bid(:royal, Situation { ..opening, need: 1 }) == Bid { blocks: 0, shows_tell: true }
  expect bid(:royal, Situation { ..opening, need: 0 }) == Bid { blocks: 0 }
}

test "Junie echoes the last bid and not the highest" {
  expect bid(:junie, Situation { ..opening, highest: 9, last: 3 })
    == Bid { blocks: 3, shows_tell: true }
  expect bid(:junie, Situation { ..opening, highest: 9, last: 4 }) == Bid { blocks: 4 }
}

test "Miss Odile asks for one more than you need until you ask for enough yourself" {
  grieving = Situation { ..opening, leader_need: 6 }
  expect bid(:odile, Situation { ..grieving, highest: 9 }) == Bid { blocks: 7 }
  expect bid(:odile, Situation { ..grieving, promised: 5 }) == Bid { blocks: 7 }
  expect bid(:odile, Situation { ..grieving, promised: 6 }) == Bid { blocks: 4 }
  expect bid(:odile, Situation { ..opening, leader_need: 1 }) == Bid { blocks: 4 }
  expect bid(:odile, Situation { ..opening, need: 0, leader_need: 0 }) == Bid { blocks: 1 }
}

test "Desmond starts true and counts down twice as fast, unless a raise covers him" {
  expect bid(:desmond, opening) == Bid { blocks: 4 }
  expect bid(:desmond, Situation { ..opening, corner: 2, need: 3 }) == Bid { blocks: 2 }
  expect bid(:desmond, Situation { ..opening, corner: 4, need: 1 }) == Bid { blocks: 0 }
  expect bid(:desmond, Situation { ..opening, corner: 2, need: 3, promised: 2 }).blocks == 2
  expect bid(:desmond, Situation { ..opening, corner: 2, need: 3, promised: 3 }).blocks == 3
}

test "Tasha bids the gap, whatever has been asked for, and takes your arm if you're the later" {
  heard = Situation { ..opening, promised: each<Need?>(none, 9), highest: each(0, 9) }
  expect bid(:tasha, Situation { ..heard, leader_lag: 2 }) == Bid { blocks: 2, shows_tell: true }
  expect bid(:tasha, Situation { ..heard, leader_lag: 0 }) == Bid { blocks: 0 }
  expect bid(:tasha, Situation { ..heard, leader_lag: -3 }) == Bid { blocks: 3 }
}

test "Yvette bids what the musician before her needs, and not what they said" {
  heard = Situation { ..opening, promised: each<Need?>(none, 9), last: 6, need_before: 1 }
  expect bid(:yvette, heard) == Bid { blocks: 1 }
}

test "Mr. Alcide bids none until your raise is enough for him, and then he strums" {
  expect bid(:alcide, Situation { ..opening, highest: 9 }) == Bid { blocks: 0 }
  expect bid(:alcide, Situation { ..opening, promised: 3 }) == Bid { blocks: 0 }
  expect bid(:alcide, Situation { ..opening, promised: 4 }) == Bid { blocks: 4, shows_tell: true }
  ready = Situation { ..opening, need: 0 }
  expect bid(:alcide, ready) == Bid { blocks: 0 }
  expect bid(:alcide, Situation { ..ready, promised: 0 }) == Bid { blocks: 0, shows_tell: true }
}
