test "it keeps the three lowest numbers, and counts them all" {
  var tally = Tally.of([9, 4])
  tally.add(Tally.of([10, 5, 7, 0]))
  expect tally.count == 6 and tally.lowest == [0, 4, 5]
}
