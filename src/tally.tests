import ./sample { AnyDeal, Step, unwrapped, walk_after, walk_with }

test "the table has each bid, tell, truth, raise and speaking order so far" {
  var walk = walk_with()
  _ = walk.challenge(:cleo)
  walk.raise(5)
  expect table_of(:regulars, walk.rounds(), walk.truths).lines() == [
    "  Corner       1    2",
    "  You               4",
    "  Cleo         6*   1",
    "  Royal        5    4",
    "  Junie        5    4",
    "  Miss Odile   5    0",
    "  Desmond      4    3",
    "",
    "  * Cleo at your shoulder, Royal polishing, or Junie at his handkerchief.",
    "  At corner 1, Cleo truly needed 2.",
    "  At corner 1, you raised 5.",
    "",
    "  Speaking order",
    "  Corner 1: Cleo, Royal, Junie, Miss Odile, Desmond",
    "  Corner 2: Cleo, Royal, Junie, Miss Odile, Desmond",
    "",
  ]
}

test "after any walk, the table has just what was seen and heard" (
  drawn: AnyDeal,
  steps: List<Step>,
) {
  deal = drawn.deal()
  band = deal.griefs.band
  walk = walk_after(deal, steps)
  rounds = walk.rounds()
  var expected = "Corner"
  for walked in 0..rounds.size { expected += " {walked + 1}" }
  promises = rounds.filter_map(round => round.promised)
  if not promises.is_empty() { expected += " You" }
  for blocks in promises { expected += " {blocks}" }
  for at, who in band.members {
    expected += " {who.called}"
    for round in rounds {
      expected += " {round.bids[at].blocks}"
      if round.bids[at].shows_tell { expected += "*" }
    }
  }

  expected += if band is :regulars {
    " * Cleo at your shoulder,"
  } else {
    " * Tasha taking your arm,"
  }

  expected += " Royal polishing, or Junie at his handkerchief."
  if band.has(:alcide) { expected += " * Mr. Alcide strumming." }
  for walked, truth in walk.truths {
    if truth?.who is some(who) {
      need = max(deal.griefs.musicians[band.seat_of(who)] - walked - 1, 0)
      expected += " At corner {walked + 1}, {who.called} truly needed {need}."
    }

    if rounds.get(walked)?.raised is some(blocks) {
      expected += " At corner {walked + 1}, you raised {blocks}."
    }
  }

  expected += " Speaking order"
  for walked, order in deal.orders[..rounds.size] {
    expected += " Corner {walked + 1}: {order.map(seat => band.members[seat].called).join(", ")}"
  }

  expect unwrapped(table_of(band, rounds, walk.truths)) == expected
}
