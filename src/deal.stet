// What's settled before a walk begins: who walks, everyone's grief, and who speaks when.
import random
import ./band { Band, Corner, Kind, Musician, Need, Seat, last_corner, seats }

pub const earliest_ready = 2
pub const latest_ready = 8

// Nobody dances sooner than this, which leaves time to use every quiet word first.
const earliest_right_corner = 4

// A grief is measured by the corner at which its owner is ready to dance.
pub type Grief = Int where earliest_ready <= it <= latest_ready

pub type Person = leader | musician(Musician)

pub type Turn = Int where 0 <= it < 5

pub type Order = [Seat; 5] where seats.all(seat => it.has(seat))

pub data Griefs { band: Band, leader: Grief, musicians: [Grief; 5] }

pub data Deal { griefs: Griefs, orders: [Order; last_corner] }
  where griefs.right_corner() >= earliest_right_corner
    and every at, order in orders { may_speak_in(order, griefs.band, at == 0) }

// The rules for the first corner are what make every walk possible to read. Nobody has asked for
// the leader yet, so Cleo is sure to carry the leader's grief. And Yvette doesn't waste her bid on
// Royal, whose horn gives him away for nothing.
fn may_speak_in(order: Order, band: Band, is_first_corner: Bool) -> Bool {
  if band.has(:alcide) and band.members[order[4]] is not :alcide { return false }
  opener = band.members[order[0]]
  if not is_first_corner { return opener is not :yvette }
  opener is :cleo | :tasha and not does_yvette_follow(:royal, order, band)
}

pub fn does_yvette_follow(who: Musician, order: Order, band: Band) -> Bool {
  any turn in 1..5 {
    band.members[order[turn - 1]] == who and band.members[order[turn]] is :yvette
  }
}

pub fn Griefs.has(self, person: Person) -> Bool { person is not :musician(who) or @band.has(who) }

pub fn Griefs.of(self, person: Person) -> Grief {
  proved require @has(person)

  match person {
    :leader => @leader
    :musician(who) => @musicians[@band.seat_of(who)]
  }
}

pub fn Griefs.need(self, person: Person, corner: Corner) -> Need {
  proved require @has(person)

  max(@of(person) - corner, 0)
}

// Whoever needs the longest. In a tie, a musician comes before the leader.
pub fn Griefs.deepest(self) -> Person {
  claim @has(result)
  claim @leader <= @of(result) and every grief in @musicians { grief <= @of(result) }
  claim (result is :leader) == every grief in @musicians { grief < @leader }

  var deepest = Person.leader
  for who in @band.members {
    if @of(:musician(who)) >= @of(deepest) { deepest = :musician(who) }
  }

  deepest
}

pub fn Griefs.right_corner(self) -> Grief {
  claim @leader <= result and every grief in @musicians { grief <= result }
  claim @leader == result or @musicians.has(result)

  @of(@deepest())
}

// The same number and kind always give the same walk.
pub fn Deal.numbered(number: u32, kind: Kind = :regulars) -> Deal {
  // Every number gives a deal, so the rules on Deal and Order never refuse one.
  claim never panics
  claim terminates
  claim result.griefs.band.kind() == kind

  // Exactly one person is ready last.
  claim result.griefs.musicians.count(grief => grief == result.griefs.right_corner())
    == if result.griefs.leader == result.griefs.right_corner() { 0 } else { 1 }

  // Each kind has its own stream, so that one walk doesn't give away the other of its number.
  var rng = random.stream(number, Int(kind))
  band: Band = if kind is :regulars { :regulars } else { draw_guests(edit rng) }
  griefs = draw_griefs(edit rng, band)
  var orders: [Order; last_corner] = [draw_order(edit rng); last_corner]
  for edit order in orders[1..] { order = draw_order(edit rng) }
  Deal.arranged(griefs, orders)
}

// Changes the orders just where they break a rule about who speaks when.
pub fn Deal.arranged(griefs: Griefs, drawn: [Order; last_corner]) -> Deal {
  proved require griefs.right_corner() >= earliest_right_corner
  claim result.griefs == griefs

  var orders = drawn
  for at in 0..last_corner {
    invariant every done in 0..at { may_speak_in(orders[done], griefs.band, done == 0) }

    orders[at] = allowed_order(drawn[at], griefs.band, at == 0)
  }

  Deal { griefs, orders }
}

fn allowed_order(drawn: Order, band: Band, is_first_corner: Bool) -> Order {
  claim may_speak_in(result, band, is_first_corner)

  var order = drawn
  if band.has(:alcide) {
    order = swapped(order, 4, turn_of(order, band.seat_of(:alcide)))
  }

  if is_first_corner { order = swapped(order, 0, turn_of(order, 0)) }

  // Where Yvette may not speak, she changes places with her neighbor.
  if band.members[order[0]] is :yvette { order = swapped(order, 0, 1) }
  if is_first_corner and does_yvette_follow(:royal, order, band) {
    order =
      swapped(order, turn_of(order, band.seat_of(:royal)), turn_of(order, band.seat_of(:yvette)))
  }

  order
}

// The regulars are listed first, and all the other bands have guests.
fn draw_guests(edit rng: random.Rng) -> Band { Band.all[rng.between(1, Band.all.size - 1)] }

// The right corner is drawn first. The largest of six free draws would nearly always be a late one.
fn draw_griefs(edit rng: random.Rng, band: Band) -> Griefs {
  right_corner = rng.between(earliest_right_corner, latest_ready)
  var griefs = Griefs {
    band,
    leader: rng.between(earliest_ready, right_corner - 1),
    musicians: [earliest_ready; 5],
  }

  for edit grief in griefs.musicians { grief = rng.between(earliest_ready, right_corner - 1) }

  // The leader's grief is the deepest on two walks in seven, twice as often as anyone else's.
  place = rng.below(7)
  if place < 5 { griefs.musicians[place] = right_corner } else { griefs.leader = right_corner }
  griefs
}

fn draw_order(edit rng: random.Rng) -> Order {
  var order = seats
  rng.shuffle(edit order)

  // allow(slow-guard): there are only five musicians
  order
}

fn turn_of(order: Order, seat: Seat) -> Turn {
  order.find(seat) else panic("every order has every seat in it")
}

fn swapped(order: Order, one: Turn, other: Turn) -> Order {
  var moved: [Seat; 5] = order
  moved.swap(one, other)

  // allow(slow-guard): there are only five musicians
  moved
}
