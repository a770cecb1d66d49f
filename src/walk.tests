import ./band { Bid }
import ./sample { order_of, pass_until, walk_of, walk_with }

fn numbers(walk: Walk) -> List<Int> { walk.round.bids.map(bid => Int(bid.blocks)) }

fn verdict_at(take walk: Walk, corner: Int) -> Verdict {
  pass_until(edit walk, corner)
  walk.call().verdict
}

test "the bids at each corner follow from the griefs and from what was said before" {
  var walk = walk_with()
  expect numbers(walk) == [6, 5, 5, 5, 4]
  walk.pass()
  expect numbers(walk) == [4, 4, 4, 4, 2]
  walk.pass()
  expect numbers(walk) == [2, 1, 1, 3, 0]
  pass_until(edit walk, 5)
  expect numbers(walk) == [0, 0, 0, 1, 0]
  expect walk.round.bid_of(:royal).shows_tell
}

test "when Junie speaks first, he echoes the corner before" {
  var deal = walk_with().deal
  deal.orders[1] = order_of(:regulars, [:junie, :royal, :cleo, :odile, :desmond])
  var walk = Walk(deal)
  walk.pass()
  expect walk.round.bid_of(:junie).blocks == 4
}

test "only the first corner where everyone is ready is right" {
  expect verdict_at(walk_with(), 5) == :too_soon(:musician(:royal))
  expect verdict_at(walk_with(), 6) == :just_right
  expect verdict_at(walk_with(), 7) == :too_late(1)
  expect verdict_at(walk_with(), 10) == :too_late(4)
}

test "the leader's own grief counts" {
  expect verdict_at(walk_with(leader: 8), 6) == :too_soon(:leader)
  expect verdict_at(walk_with(leader: 8), 8) == :just_right
}

test "the crowd stays until the right corner has gone by" {
  var walk = walk_with()
  pass_until(edit walk, 6)
  expect not walk.view().is_crowd_leaving
  walk.pass()
  expect walk.view().is_crowd_leaving
}

test "there's no walking past the gate" {
  var walk = walk_with()
  pass_until(edit walk, 10)
  expect walk.pass() fails :at_the_gate
  expect walk.call().rounds.map(round => Int(round.corner)) == [1, 2, 3, 4, 5, 6, 7, 8, 9, 10]
}

test "a raise that's long enough for everyone brings out the truth" {
  var walk = walk_with()
  walk.raise(5)
  expect walk.round.promised == 4
  expect numbers(walk) == [1, 4, 4, 0, 3]  // Only Junie, who needs 2, is still off.
}

test "a raise has to top the last bid, and end by the gate" {
  var walk = walk_with()
  expect walk.raise(each(Int.min_value(), 0, 4)) fails :raise_too_small
  expect walk.raise(each(10, Int.max_value())) fails :raise_past_the_gate
  walk.raise(9)
  expect walk.raise(8) fails :raise_too_small
  expect verdict_at(walk, 10) == :too_late(4)
}

test "there's no calling until the promised blocks are walked" {
  var walk = walk_with()
  walk.raise(5)
  pass_until(edit walk, 5)
  expect walk.call() fails :blocks_owed
  walk.pass()
  expect walk.call().verdict == :just_right
  expect walk.round.promised == 0
  walk.pass()
  expect walk.round.promised is none
}

test "when Junie speaks first after a raise, he echoes the leader" {
  var deal = walk_with().deal
  deal.orders[1] = order_of(:regulars, [:junie, :royal, :cleo, :odile, :desmond])
  var walk = Walk(deal)
  walk.raise(7)
  expect walk.round.bid_of(:junie).blocks == 6
}

test "there are three quiet words, and one at each corner" {
  var walk = walk_with()
  expect walk.challenge(:cleo) == 2
  expect walk.challenge(:royal) fails :word_spent_here
  walk.pass()
  expect walk.challenge(:royal) == 4
  walk.pass()
  expect walk.challenge(:odile) == 0
  walk.pass()
  expect walk.challenge(:junie) fails :no_words_left
}

test "Tasha's gap is the same at every corner, even once you're both ready" {
  (hers, yours, gap, takes_arm) = each((6, 6, 0, false), (7, 2, 5, false), (3, 5, 2, true))
  var walk = walk_of(:odile_desmond, yours, [hers, 4, 4, 4, 4])
  pass_until(edit walk, 10)
  for round in walk.rounds() {
    expect round.bid_of(:tasha) == Bid { blocks: gap, shows_tell: takes_arm }
  }
}

test "Yvette speaks for whoever is just before her at that corner" {
  var deal = walk_of(:odile_yvette, 5, [3, 6, 4, 2, 8]).deal
  deal.orders[1] = order_of(:odile_yvette, [:royal, :yvette, :tasha, :junie, :odile])
  var walk = Walk(deal)
  expect (walk.round.bid_of(:odile).blocks, walk.round.bid_of(:yvette).blocks) == (5, 1)
  walk.pass()
  expect (walk.round.bid_of(:royal).blocks, walk.round.bid_of(:yvette).blocks) == (2, 4)
}

test "going back undoes one pass at a time, as far as the first corner" {
  var walk = walk_with()
  pass_until(edit walk, 6)
  for corner in reverse 1..6 {
    var direct = walk_with()
    pass_until(edit direct, corner)
    walk.back()
    expect walk == direct
  }

  expect walk.back() fails :at_the_start
}

test "going back stops at a raise, even one that has run out" {
  var walk = walk_with(leader: 8)
  walk.raise(5)
  raised = copy walk
  pass_until(edit walk, 7)
  for _ in 0..5 { walk.back() }
  expect walk.back() fails :came_by_raise
  expect walk == raised
}

test "there's no going back once the crowd is leaving" {
  var walk = walk_with()
  pass_until(edit walk, each(7..=10))
  expect walk.back() fails :crowd_leaving
}

test "going back returns no quiet word" {
  var walk = walk_with()
  pass_until(edit walk, 4)
  for _ in 0..3 {
    _ = walk.challenge(:royal)
    walk.back()
  }

  expect walk.challenge(:cleo) fails :no_words_left
}

test "a corner keeps its one quiet word, however you come to it again" {
  var walk = walk_with()
  _ = walk.challenge(:cleo)
  walk.pass()
  _ = walk.challenge(:royal)
  walk.back()
  expect walk.rounds().size == 1
  expect walk.truths[0] == Truth { who: :cleo, challenged_bid: 6, need: 2 }
  expect walk.challenge(:junie) fails :word_spent_here
  if each(true, false) { walk.pass() } else { walk.raise(5) }
  expect walk.truths[1] == Truth { who: :royal, challenged_bid: 4, need: 4 }
  expect walk.challenge(:junie) fails :word_spent_here
}
