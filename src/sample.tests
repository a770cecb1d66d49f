// Walks for tests: one that's simple enough to work out by hand, and generated ones.
import ./band { Band, Musician, Need, seats }
import ./deal { Deal, Grief, Griefs, Order }
import ./walk { Walk }

// The band always speaks in this order: Cleo, Royal, Junie, Miss Odile, Desmond.
pub fn walk_with(
  leader: Grief = 5,
  cleo: Grief = 3,
  royal: Grief = 6,
  junie: Grief = 4,
  odile: Grief = 2,
  desmond: Grief = 5,
) -> Walk {
  walk_of(:regulars, leader, [cleo, royal, junie, odile, desmond])
}

// Any band, speaking in the order of its seats.
pub fn walk_of(band: Band, leader: Grief = 5, musicians: [Grief; 5] = [3, 6, 4, 2, 5]) -> Walk {
  Walk(Deal { griefs: Griefs { band, leader, musicians }, orders: [seats; 10] })
}

pub fn band_with(who: Musician) -> Band {
  Band.all.first_where(band => band.has(who)) else panic("everyone is in some band")
}

pub fn order_of(band: Band, speakers: [Musician; 5]) -> Order {
  var order = seats
  for turn, who in speakers { order[turn] = band.seat_of(who) }
  order
}

pub fn pass_until(edit walk: Walk, corner: Int) {
  while walk.round.corner < corner { walk.pass() }
}

// Any deal at all. A Deal that's generated directly would seldom meet the rules on who speaks when,
// for the bands that have the most of them.
pub data AnyDeal { griefs: Griefs, orders: [Order; 10] } where griefs.right_corner() >= 4

pub fn AnyDeal.deal(self) -> Deal { Deal.arranged(@griefs, @orders) }

pub type Step = pass | back | raise(Need) | ask(Musician)

pub fn Step.line(self) -> Text {
  match self {
    :pass => "pass"
    :back => "back"
    :raise(blocks) => "raise {blocks}"
    :ask(who) => "ask {who.called}"
  }
}

// The passes that have to come before the leader may call.
pub fn owed_passes(walk: Walk) -> List<Step> { List.filled(walk.round.blocks_owed(), Step.pass) }

// Takes those of the steps that are allowed.
pub fn take_steps(edit walk: Walk, steps: [Step]) {
  for step in steps {
    match step {
      :pass => walk.pass() catch _ {}
      :back => walk.back() catch _ {}
      :raise(blocks) => walk.raise(blocks) catch _ {}
      :ask(who) => {
        _ = walk.challenge(who) catch _ { continue }
      }
    }
  }
}

pub fn walk_after(deal: Deal, steps: [Step]) -> Walk {
  var walk = Walk(deal)
  take_steps(edit walk, steps)
  walk
}

// The words of a text, with one space between each, however it was laid out.
pub fn unwrapped(text: Str) -> Text { text.words().list().join(" ") }
