import ./band { Corner }
import ./sample { AnyDeal, pass_until, unwrapped, walk_of, walk_with }
import ./walk { Walk }

// The heading, and the scene that follows the call itself.
fn called_at(take walk: Walk, corner: Int) -> (Text, Text) {
  pass_until(edit walk, corner)
  parts = outcome(walk.call()).split_text("\n\n")
  (parts[0].trim_chars("-").trim(), unwrapped(parts[2..].join(" ")))
}

test "when one musician isn't ready, the scene is theirs and names nobody else" {
  (walk, late, scene) = each(
    (walk_with(cleo: 8), Musician.cleo, "with the trombone across her knees"),
    (walk_with(royal: 8), Musician.royal, "the bottom falls out"),
    (walk_with(junie: 8), Musician.junie, "unhooks the drum"),
    (walk_with(odile: 8), Musician.odile, "doesn't raise her clarinet"),
    (walk_with(desmond: 8), Musician.desmond, "comes around to the sax"),
    (walk_of(:odile_desmond, 5, [8, 6, 4, 2, 5]), Musician.tasha, "in her good shoes"),
    (walk_of(:odile_yvette, 5, [3, 6, 4, 2, 8]), Musician.yvette, "thought to relieve her"),
    (walk_of(:odile_alcide, 5, [3, 6, 4, 2, 8]), Musician.alcide, "flat across the strings"),
  )

  (title, text) = called_at(walk, 7)
  expect title == "Too soon"
  expect text.contains(scene)
  expect Musician.all.filter(who => text.contains(who.called)) == [late]
}

test "when only you aren't ready, it's you who drops out" {
  (title, text) = called_at(walk_with(leader: 8), 7)
  expect title == "Too soon"
  expect text.starts_with("The band leaps, and you don't.")
  expect not Musician.all.any(who => text.contains(who.called))
}

test "when the band wasn't ready either, you aren't told that you counted them rightly" {
  (_, text) = called_at(walk_with(leader: 8), 1)
  expect text.starts_with("The band leaps, and you don't.")
  expect not text.contains("You had counted everybody but yourself.")
  expect text.contains("You weren't the only one who needed longer.")
}

test "whoever needs longest drops out, and in a tie it isn't you" {
  expect called_at(walk_with(), 1).1.contains("Royal")
  expect called_at(walk_with(leader: 6), 1).1.contains("Royal")
  expect called_at(walk_with(leader: 7), 1).1.contains("and you don't")
}

test "a late call says how long ago everyone was ready" {
  (corner, ago) = each(
    (5, "one block"),
    (6, "two blocks"),
    (7, "three blocks"),
    (8, "four blocks"),
    (9, "five blocks"),
    (10, "six blocks"),
  )

  (title, text) = called_at(walk_with(leader: 4, royal: 3, desmond: 2), corner)
  expect title == "Too late"
  expect text.contains("the crowd has drifted home")
  expect text.contains("You were all ready {ago} ago.")
  expect text.contains("the last umbrellas") == (corner == 5)
}

test "the street dances at the right corner, and at no other" {
  corner = each(1..=10)
  (title, text) = called_at(walk_with(), corner)
  expect (title == "The whole street dances") == (corner == 6)
  expect text.contains("Every umbrella opens at once.") == (corner == 6)
}

test "on any walk, what the scene says about who was ready is true" (drawn: AnyDeal) {
  deal = drawn.deal()
  corner: Corner = each(1..=10)
  (_, text) = called_at(Walk(deal), corner)
  waiting = deal.griefs.band.members.filter(who => deal.griefs.of(:musician(who)) > corner)
  is_leader_waiting = deal.griefs.leader > corner
  is_everyone_ready = waiting.is_empty() and not is_leader_waiting
  expect text.contains("You had counted everybody but yourself.")
    == (is_leader_waiting and waiting.is_empty())
  if text.contains("You weren't the only one who needed longer.") {
    expect is_leader_waiting and not waiting.is_empty()
  }

  expect (text.contains("Nobody was hurried") or text.contains("You were all ready"))
    == is_everyone_ready
  if text.contains("The band leaps, and you don't.") { expect is_leader_waiting }
  if not is_everyone_ready {
    expect Musician.all.all(who => waiting.has(who) or not text.contains(who.called))
  }
}

test "everyone who walks has a part in the dance, and nobody else" {
  band = each(Band.all)
  var walk = walk_of(band)
  pass_until(edit walk, 6)
  text = unwrapped(outcome(walk.call()))
  expect text.contains("The whole street dances")
  for who in Musician.all { expect text.contains(who.called) == band.has(who) }
}
