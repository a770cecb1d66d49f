// Finds the lies that each person told on a walk. reckoning.stet puts them into words.
import ./band { Corner, last_corner }
import ./deal { Griefs, Person }
import ./rounds { Round, Truth, Truths }
import ./walk { Ending }

pub data Lie { corner: Corner, said: Int, needed: Int }

// The leader's bids are the raises.
fn said_by(person: Person, round: Round) -> Int? {
  match person {
    :leader => Int(try round.raised)
    :musician(who) => if round.band.has(who) { Int(round.bid_of(who).blocks) } else { none }
  }
}

// A bid that was challenged counts as made, even if the leader has backed out of its corner since.
fn lies_at(corner: Corner, person: Person, ending: Ending) -> List<Lie> {
  proved require ending.griefs.has(person)

  needed = ending.griefs.need(person, corner)
  var lies = List<Lie>()
  if ending.truths[corner - 1] is some(truth)
      and person == :musician(truth.who)
      and truth.challenged_bid != needed {
    lies.push(Lie { corner, said: truth.challenged_bid, needed })
  }

  if ending.rounds.get(corner - 1) is some(round)
      and said_by(person, round) is some(said)
      and said != needed {
    lies.push_unique(Lie { corner, said, needed })
  }

  lies
}

pub fn lies_of(person: Person, ending: Ending) -> List<Lie> {
  proved require ending.griefs.has(person)

  // No lie is left out, whether it still stands or was challenged.
  claim every round in ending.rounds {
    is_owned_up(spoken(person, round), round.corner, person, ending.griefs, result)
  }

  claim every at, truth in ending.truths {
    is_owned_up(challenged(person, truth), at + 1, person, ending.griefs, result)
  }

  // Nobody is made to own up to the truth, or to something that they never said.
  claim every lie in result {
    lie.said != lie.needed
      and lie.needed == truly_needed(person, lie.corner, ending.griefs)
      and (challenged(person, ending.truths[lie.corner - 1]) == lie.said
        or any round in ending.rounds {
          lie.corner == round.corner and spoken(person, round) == lie.said
        })
  }

  // No lie is listed twice, or out of order.
  claim are_in_order(result, person, ending.truths)

  var lies = List<Lie>()
  for at in 0..last_corner {
    invariant are_in_order(lies, person, ending.truths)
    invariant every lie in lies { lie.corner <= at }
    invariant every round in ending.rounds {
      round.corner > at
        or is_owned_up(spoken(person, round), round.corner, person, ending.griefs, lies)
    }

    lies += lies_at(at + 1, person, ending)
  }

  lies
}

// Two lies at one corner have to differ, and the challenged one comes first.
spec fn are_in_order(lies: [Lie], person: Person, truths: Truths) -> Bool {
  every at, later in lies {
    every lie in lies[..at] {
      lie.corner < later.corner
        or lie.corner == later.corner
          and lie.said != later.said
          and challenged(person, truths[lie.corner - 1]) == lie.said
    }
  }
}

// Whether a bid is in the list, if it was made and wasn't true.
spec fn is_owned_up(bid: Int?, corner: Int, person: Person, griefs: Griefs, lies: [Lie]) -> Bool {
  if bid is some(said) and said != truly_needed(person, corner, griefs) {
    lies.any(lie => lie.corner == corner and lie.said == said)
  }
}

// These two repeat `said_by` and `Griefs.need`, so that a slip there can't change the claims too.
spec fn spoken(person: Person, round: Round) -> Int? {
  :musician(who) = person else return round.raised
  round.bids[try round.band.members.find(who)].blocks
}

spec fn truly_needed(person: Person, corner: Int, griefs: Griefs) -> Int {
  seat = if person is :musician(who) { griefs.band.members.find(who) } else { none }
  grief = if seat is some(at) { griefs.musicians[at] } else { griefs.leader }
  max(grief - corner, 0)
}

spec fn challenged(person: Person, told: Truth?) -> Int? {
  truth = try told
  if person == :musician(truth.who) { truth.challenged_bid } else { none }
}
