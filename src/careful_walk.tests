import ./band { Kind }
import ./sample { AnyDeal }
import ./rounds { Round }

test "careful reading wins any numbered walk" (number: u32, kind: Kind) {
  deal = Deal.numbered(number, kind)
  ending = read_carefully(deal)
  expect ending.verdict == :just_right
  expect own_grief(ending.rounds[0], ending.truths) == deal.griefs.leader
}

test "careful reading wins any deal, even with ties" (drawn: AnyDeal) {
  ending = read_carefully(drawn.deal())
  expect ending.verdict == :just_right
  expect own_grief(ending.rounds[0], ending.truths) == drawn.griefs.leader
}

// Plays 500 walks with only passes, calling as soon as the rule says to.
fn percent_won(kind: Kind, should_call: fn(Walk) -> Bool) -> Int {
  var wins = 0
  for number in 0..500 {
    var walk = Walk(Deal.numbered(u32(number), kind))
    while walk.round.corner < last_corner and not should_call(walk) { walk.pass() }
    if walk.call().verdict is :just_right { wins += 1 }
  }

  wins / 5
}

fn highest_bid(round: Round) -> Int { round.bids.map(bid => Int(bid.blocks)).max() else 0 }

test "taking the band at its word loses more walks than it wins" {
  kind = each(Kind.all)
  expect percent_won(kind, walk => highest_bid(walk.round) == 0) < 50
  expect percent_won(kind, walk => highest_bid(walk.round) <= 1) < 50
  expect percent_won(kind, walk => walk.round.bids.count(bid => bid.blocks == 0) >= 3) < 50
  expect percent_won(kind, walk => walk.round.corner > highest_bid(walk.rounds()[0])) < 50
  expect percent_won(kind, walk => not walk.round.bids.any(bid => bid.shows_tell)) < 50
}
