// A Set or a Map keeps the room for the most that it has ever held. A graph has one for each group
// and bundle, and the same nodes and edges can pass through them all, so those have to give it
// back.

pub type LeanSet { pub readonly items: Set<Size>, peak: Size }
  claim @items.size <= @peak and is_lean(@items.size, @peak)

pub fn LeanSet.new() -> LeanSet {
  claim result.items.size == 0

  LeanSet { items: Set(), peak: 0 }
}

pub fn LeanSet.add(edit self, item: Size) {
  claim every each: Size { @items.has(each) == (each == item or (old @items).has(each)) }
  claim @items.size == old @items.size + Int(not (old @items).has(item))

  @items.add(item)
  @peak = max(@peak, @items.size)
}

pub fn LeanSet.remove(edit self, item: Size) {
  claim every each: Size {
    @items.has(each) == (each != item and (old @items).has(each))
  }

  claim @items.size == old @items.size - Int((old @items).has(item))

  @items.swap_remove(item)
  if not is_lean(@items.size, @peak) {
    @items.shrink_to_fit()
    @peak = @items.size
  }
}

// Counts how many there are of each item.
pub type Tally { pub readonly counts: Map<Size, Size>, peak: Size }
  claim every _, count in @counts { count > 0 }
  claim @counts.size <= @peak and is_lean(@counts.size, @peak)

pub fn Tally.new() -> Tally {
  claim result.counts.size == 0

  Tally { counts: Map(), peak: 0 }
}

pub spec fn Tally.count(self, item: Size) -> Int { @counts.get(item) else 0 }

pub fn Tally.add(edit self, item: Size) {
  proved require @count(item) <= 1 << 48
  claim every each: Size { @count(each) == (old self).count(each) + Int(each == item) }

  @counts.get_or_insert(item, 0) += 1
  @peak = max(@peak, @counts.size)
}

pub fn Tally.remove(edit self, item: Size) {
  proved require @count(item) > 0
  claim every each: Size { @count(each) == (old self).count(each) - Int(each == item) }

  edit count = @counts[item]
  count -= 1
  if count == 0 { @counts.swap_remove(item) }
  if not is_lean(@counts.size, @peak) {
    @counts.shrink_to_fit()
    @peak = @counts.size
  }
}

// The peak is the largest size since room was last given back. Waiting until most of that has gone
// spreads the cost of shrinking over many removals.
fn is_lean(size: Size, peak: Size) -> Bool { peak <= 8 or peak <= 4 * size }
