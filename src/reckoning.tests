import ./deal { Deal }
import ./sample { pass_until, walk_with }
import ./walk { Walk }

test "every false bid is listed under its owner, with a reason" (
  deal: Deal,
  corner: Corner,
  number: u32,
) {
  var walk = Walk(deal)
  pass_until(edit walk, corner)
  sections = tell(walk.call(), number).split_text("\n\n")
  for at, who in Musician.all {
    grief = deal.griefs.musicians[at]
    var listed = ""
    for walked, round in walk.rounds() {
      (said, needed) = (round.bids[at].blocks, max(grief - walked - 1, 0))
      if said != needed {
        listed += "    At corner {walked + 1}, said {said} and needed {needed}.\n"
      }
    }

    title = "{who.called} was ready at corner {grief}"
    if listed.is_empty() {
      expect sections[at + 1] == "{title}, and never told a lie."
    } else {
      expect sections[at + 1].starts_with("{title}.\n{listed}  \"")
    }
  }
}

test "the leader's raises are owned up to as well" {
  (grief, expected) = each(
    (4, "said 5 and needed 3.\n  You asked for more"),
    (6, "You were ready at corner 6, and never told a lie."),
    (8, "said 5 and needed 7.\n  You asked for less"),
  )

  var walk = walk_with(leader: grief)
  walk.raise(5)
  pass_until(edit walk, 6)
  expect tell(walk.call(), 0).contains(expected)
}
