test "a set keeps its other items when it gives room back" {
  var set = LeanSet.new()
  for item in 0..100 { set.add(item) }
  for item in 0..98 { set.remove(item) }
  expect set.items.keys().sorted() == [98, 99] and set.peak <= 8
}
