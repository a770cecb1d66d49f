// Walks for tests: one that's simple enough to work out by hand, and generated ones.
import ./band { Band, Musician, Need, seats }
import ./deal { Deal, Grief, Griefs, Order }
import ./walk { Walk }

// The band always speaks in this order: Cleo, Royal, Junie, Miss Odile, Desmond.
pub fn walk_with(
  leader: Grief = 5,
  cleo: Grief = 3,
  royal: Grief = 6,
  junie: Grief = 4,
  odile: Grief = 2,
  desmond: Grief = 5,
) -> Walk {
  griefs = Griefs { band: :regulars, leader, musicians: [cleo, royal, junie, odile, desmond] }
  Walk(Deal { griefs, orders: [seats; 10] })
}

pub fn order_of(band: Band, speakers: [Musician; 5]) -> Order {
  var order = seats
  for turn, who in speakers { order[turn] = band.seat_of(who) }
  order
}

pub fn pass_until(edit walk: Walk, corner: Int) {
  while walk.round.corner < corner { walk.pass() }
}

pub type Step = pass | raise(Need) | ask(Musician)

// Takes those of the steps that are allowed.
pub fn walk_after(deal: Deal, steps: [Step]) -> Walk {
  var walk = Walk(deal)
  for step in steps {
    match step {
      :pass => walk.pass() catch _ {}
      :raise(blocks) => walk.raise(blocks) catch _ {}
      :ask(who) => {
        _ = walk.challenge(who) catch _ { continue }
      }
    }
  }

  walk
}

// The words of a text, with one space between each, however it was laid out.
pub fn unwrapped(text: Str) -> Text { text.words().list().join(" ") }
