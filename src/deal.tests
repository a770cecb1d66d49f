test "a number always gives the same walk" (number: u32, kind: Kind) {
  expect Deal.numbered(number, kind) == Deal.numbered(number, kind)
}

test "the right corner is the largest grief" (griefs: Griefs) {
  expect griefs.right_corner() == max(griefs.leader, griefs.musicians.max() else 0)
}

test "no corner is a safe guess, and anyone may be the last to be ready" {
  kind = each(Kind.all)
  var corners = Map<Int, Int>(), seats_last = Map<Seat?, Int>()
  for number in 0..1000 {
    griefs = Deal.numbered(u32(number), kind).griefs
    corners.increment(griefs.right_corner())
    seats_last.increment(
      if griefs.deepest() is :musician(who) { griefs.band.seat_of(who) } else { none }
    )
  }

  expect corners.keys().sorted() == [4, 5, 6, 7, 8]
  expect corners.all((_, walks) => 150 <= walks <= 250)
  expect seats_last.size == 6  // The leader has no seat.
  expect seats_last.all((seat, walks) => walks >= if seat is none { 230 } else { 100 })
}

test "the six guest bands come up about equally, and none is a clue to the right corner" {
  var bands = Map<Band, Int>(), corners = Map<(Band, Int), Int>()
  for number in 0..6000 {
    griefs = Deal.numbered(u32(number), :guests).griefs
    bands.increment(griefs.band)
    corners.increment((griefs.band, griefs.right_corner()))
  }

  expect bands.size == 6 and bands.all((_, walks) => 900 <= walks <= 1100)
  expect corners.size == 6 * 5 and corners.all((_, walks) => 150 <= walks <= 250)
}

test "a guest band is Royal, Junie and Tasha, with any two of the other four" {
  others: [Musician; 4] = [:odile, :desmond, :yvette, :alcide]
  for at, one in others {
    for other in others[at + 1..] {
      five: [Musician; 5] = [:royal, :junie, :tasha, one, other]
      expect Band.all.count(band => five.all(who => band.has(who))) == 1
    }
  }
}

test "a walk with the regulars is no clue to the guest walk of its number" {
  var matches = 0
  for number in 0..1000 {
    right_corner = Deal.numbered(u32(number), :regulars).griefs.right_corner()
    if Deal.numbered(u32(number), :guests).griefs.right_corner() == right_corner { matches += 1 }
  }

  expect 150 <= matches <= 250  // By chance, one in five would match.
}

test "anyone may speak at any turn, but Cleo opens the first corner" {
  var seen = Set<(Int, Int, Musician)>()
  for number in 0..200 {
    for at, order in Deal.numbered(u32(number)).orders {
      for turn, seat in order { seen.add((at + 1, turn, Band.regulars.members[seat])) }
    }
  }

  for corner in 1..=last_corner {
    for turn in 0..5 {
      for who in Band.regulars.members {
        expect seen.has((corner, turn, who)) == (corner > 1 or (turn == 0) == (who == :cleo))
      }
    }
  }
}

// Who may speak when on a guest walk, put another way than may_speak_in puts it. Yvette never
// opens, and Mr. Alcide speaks last. At the first corner Tasha opens, and Yvette doesn't follow
// Royal.
fn is_allowed(speakers: [Musician], corner: Int) -> Bool {
  line = speakers.map(who => who.name).join(" ")
  not line.starts_with("yvette")
    and line.contains("alcide") == line.ends_with("alcide")
    and (corner > 1 or line.starts_with("tasha") and not line.contains("royal yvette"))
}

test "with guests, every order that's allowed comes up, and no other" {
  var seen = Set<(Band, Bool, Order)>()
  for number in 0..6000 {
    deal = Deal.numbered(u32(number), :guests)
    for at, order in deal.orders { seen.add((deal.griefs.band, at == 0, order)) }
  }

  for band in Band.all[1..] {
    for code in 0..5.pow(5) {
      digits: [Seat; 5] = [code % 5, code / 5 % 5, code / 25 % 5, code / 125 % 5, code / 625]
      order = Order.of(digits) else continue
      for corner in [1, 2] {
        is_expected = is_allowed(order.map(seat => band.members[seat]), corner)
        expect seen.has((band, corner == 1, order)) == is_expected
        if is_expected { expect allowed_order(order, band, corner == 1) == order }
      }
    }
  }
}

test "the speaking order is drawn afresh at each corner" {
  var repeats = 0
  for number in 0..200 {
    orders = Deal.numbered(u32(number)).orders
    for at in 1..last_corner {
      if orders[at] == orders[at - 1] { repeats += 1 }
    }
  }

  expect repeats < 40  // By chance, 1 in 120 of the 1,800 pairs would match.
}

// Stands for all of the first thousand deals, so that a change to any one of them shows.
fn fingerprint(kind: Kind) -> Int {
  var total = 0
  for number in 0..1000 {
    deal = Deal.numbered(u32(number), kind)
    var facts: List<Int> = [deal.griefs.leader]
    for grief in deal.griefs.musicians { facts.push(grief) }
    for order in deal.orders {
      for seat in order { facts.push(Int(deal.griefs.band.members[seat])) }
    }

    for fact in facts { total = (total * 31 + fact) % 1_000_000_007 }
  }

  total
}

// Players pass numbers on to their friends, so a later version has to deal them the same way.
test "the numbered walks keep their deals" {
  expect fingerprint(:regulars) == 378447109
  expect fingerprint(:guests) == 252577353
}
