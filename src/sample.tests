// Walks for tests: one that's simple enough to work out by hand, and generated ones.
import ./band { Musician, Need }
import ./deal { Deal, Grief, Griefs }
import ./walk { Walk }

// The band always speaks in this order: Cleo, Royal, Junie, Miss Odile, Desmond.
pub fn walk_with(
  leader: Grief = 5,
  cleo: Grief = 3,
  royal: Grief = 6,
  junie: Grief = 4,
  odile: Grief = 2,
  desmond: Grief = 5,
) -> Walk {
  griefs = Griefs { leader, musicians: [cleo, royal, junie, odile, desmond] }
  Walk(Deal { griefs, orders: [Musician.all; 10] })
}

pub fn pass_until(edit walk: Walk, corner: Int) {
  while walk.round.corner < corner { walk.pass() }
}

pub type Step = pass | raise(Need) | ask(Musician)

// Takes those of the steps that are allowed.
pub fn walk_after(deal: Deal, steps: [Step]) -> Walk {
  var walk = Walk(deal)
  for step in steps {
    match step {
      :pass => walk.pass() catch _ {}
      :raise(blocks) => walk.raise(blocks) catch _ {}
      :ask(who) => {
        _ = walk.challenge(who) catch _ { continue }
      }
    }
  }

  walk
}

// The words of a text, with one space between each, however it was laid out.
pub fn unwrapped(text: Str) -> Text { text.words().list().join(" ") }
