test "a set keeps its other items when it gives room back" {
  var set = LeanSet.new()
  for item in 0..100 { set.add(item) }
  for item in 0..98 { set.remove(item) }
  expect set.items.keys().sorted() == [98, 99] and set.peak <= 8
}

test "a tally keeps an item until the last of it has gone" {
  var tally = Tally.new()
  for item in 0..100 { tally.add(item) }
  tally.add(7)
  for item in 0..100 { tally.remove(item) }
  expect tally.counts.keys() == [7] and tally.counts[7] == 1 and tally.peak <= 8
}
