// Sorts the things that an action touched into those that went, stayed and came.

pub data Delta<K> { removed: List<K> = [], updated: List<K> = [], added: List<K> = [] }

// Brings `reported`, which holds all that the caller has been told is there, up to date for the
// touched keys. The lists are in rising order, so they don't depend on how the keys were found.
pub fn catch_up<K: Key + Ordered + Copy + Owned>(
  edit reported: Set<K>,
  take touched: List<K>,
  is_there: fn(K) -> Bool,
) -> Delta<K> {
  claim every key: K {
    reported.has(key)
      == if (old touched).has(key) { is_there(key) } else { (old reported).has(key) }
  }

  claim every key: K {
    result.sorts(key, (old touched).has(key), (old reported).has(key), is_there(key))
  }

  touched.sort()
  touched.dedup()

  var delta = Delta<K> {}
  for at, key in touched {
    invariant every each: K {
      reported.has(each)
        == if touched[..at].has(each) { is_there(each) } else { (old reported).has(each) }
    }

    invariant every each: K {
      delta.sorts(each, touched[..at].has(each), (old reported).has(each), is_there(each))
    }

    prove not touched[..at].has(key)
    if not is_there(key) {
      if reported.swap_remove(key) { delta.removed.push(key) }
    } else if reported.add(key) {
      delta.added.push(key)
    } else {
      delta.updated.push(key)
    }
  }

  delta
}

// Whether a key is in the one list that it belongs in, once, or in none if it wasn't touched.
pub spec fn Delta.sorts<K: Equal>(
  self,
  key: K,
  is_touched: Bool,
  was_there: Bool,
  is_there: Bool,
) -> Bool {
  @removed.count_of(key) == Int(is_touched and was_there and not is_there)
    and @updated.count_of(key) == Int(is_touched and was_there and is_there)
    and @added.count_of(key) == Int(is_touched and not was_there and is_there)
}
