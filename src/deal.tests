test "a number always gives the same walk" (number: u32) {
  expect Deal.numbered(number) == Deal.numbered(number)
}

test "the right corner is the largest grief" (griefs: Griefs) {
  expect griefs.right_corner() == max(griefs.leader, griefs.musicians.max() else 0)
}

test "no corner is a safe guess, and anyone may be the last to be ready" {
  var corners = Map<Int, Int>(), people = Map<Person, Int>()
  for number in 0..1000 {
    griefs = Deal.numbered(u32(number)).griefs
    corners.increment(griefs.right_corner())
    people.increment(griefs.deepest())
  }

  expect corners.keys().sorted() == [4, 5, 6, 7, 8]
  expect corners.all((_, walks) => 150 <= walks <= 250)
  expect people.size == 6
  expect people.all((person, walks) => walks >= if person is :leader { 230 } else { 100 })
}
