// Sorts the things that an action touched into those that went, stayed and came.

pub data Delta<K> { removed: List<K> = [], updated: List<K> = [], added: List<K> = [] }

// Brings `reported`, which holds all that the caller has been told is there, up to date for the
// touched keys. The lists are in rising order, so they don't depend on how the keys were found.
pub fn catch_up<K: Key + Ordered + Copy + Owned>(
  edit reported: Set<K>,
  take touched: List<K>,
  is_there: fn(K) -> Bool,
) -> Delta<K> {
  touched.sort()
  touched.dedup()

  var delta = Delta<K> {}
  for key in touched {
    if not is_there(key) {
      if reported.swap_remove(key) { delta.removed.push(key) }
    } else if reported.add(key) {
      delta.added.push(key)
    } else {
      delta.updated.push(key)
    }
  }

  delta
}
