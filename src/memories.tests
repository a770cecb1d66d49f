test "a musician tells all four memories before repeating one" (who: Musician, start: Wording) {
  var memories = Memories(start), told = List<Text>()
  for _ in 0..5 { told.push(memories.tell(who)) }
  expect Set.of(told).size == 4
  expect told[4] == told[0]
}
