// Lemmas about plain lists.

part of foldgraph

// How often a list has a key, if there is one.
spec fn times<K: Exact + Equal>(keys: [K], key: K?) -> Int {
  if key is some(own) { keys.count_of(own) } else { 0 }
}

// If the items that match are just where another list has some key, there are as many of them.
proof fn counts_match<T: Exact, K: Exact + Equal>(
  items: [T],
  matches: fn(T) -> Bool,
  keys: [K],
  key: K?,
) {
  require items.size == keys.size, every i, item in items { matches(item) == (key == keys[i]) }
  claim items.count(matches) == times(keys, key)

  if items.size > 0 {
    counts_match(items[..items.size - 1], matches, keys[..keys.size - 1], key)
  }
}

proof fn rises_by_at_least_one(values: [Size], first: Int, last: Int) {
  require is_rising(values), 0 <= first <= last < values.size
  decreases last
  claim values[last] - values[first] >= last - first

  if first < last { rises_by_at_least_one(values, first, last - 1) }
}

// The positions that aren't marked.
spec fn unmarked(marks: [Bool]) -> [Size] {
  require marks.size <= 1 << 48
  claim is_rising(result)
  claim every node: Size { result.has(node) == (node < marks.size and not marks[node]) }

  last = marks.last() else return []
  earlier = unmarked(marks[..marks.size - 1])
  if last { earlier } else { earlier + [Size(marks.size - 1)] }
}

proof fn nothing_is_marked(marks: [Bool]) {
  require marks.size <= 1 << 48, every mark in marks { not mark }
  claim unmarked(marks).size == marks.size and every at, node in unmarked(marks) { node == at }

  if marks.size > 0 { nothing_is_marked(marks[..marks.size - 1]) }
}
