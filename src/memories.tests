import ./sample { unwrapped }

test "a musician tells all four memories before repeating one" (who: Musician, start: Wording) {
  var memories = Memories(start), told = List<Text>()
  for _ in 0..5 { told.push(memories.tell(who)) }
  expect Set.of(told).size == 4
  expect told[4] == told[0]
}

test "each musician tells memories of their own" {
  (who, details) = each(
    (Musician.cleo, ["shoelace", "when you quit", "my wedding", "Buick"]),
    (Musician.royal, ["the big boy", "lights were off", "on the bell", "you're dragging"]),
    (Musician.junie, ["phone book", "dropped a stick", "report card", "my rudiments"]),
    (Musician.odile, ["1968", "Algiers ferry", "my Walter", "potato salad"]),
    (Musician.desmond, ["box of reeds", "clothesline", "B flat", "air conditioning"]),
    (Musician.tasha, ["huckabuck", "his mouthpiece", "to be contrary", "little steps"]),
    (Musician.yvette, ["work order", "call the roll", "my church bag", "on his pulse"]),
    (Musician.alcide, ["cigar box", "in oysters", "a diminished", "every morning at six"]),
  )

  var memories = Memories(0)
  for detail in details {
    // Nobody else's telling makes this musician skip one.
    for other in Musician.all {
      if other != who { _ = memories.tell(other) }
    }

    expect unwrapped(memories.tell(who)).contains(detail)
  }
}
