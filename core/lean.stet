// A Set keeps the room for the most that it has ever held. A graph has one for each group and
// bundle, and the same nodes and edges can pass through them all, so those have to give it back.

pub type LeanSet { pub readonly items: Set<Size>, peak: Size }
  claim @items.size <= @peak and is_lean(@items.size, @peak)

pub fn LeanSet.new() -> LeanSet {
  claim result.items.size == 0

  LeanSet { items: Set(), peak: 0 }
}

pub fn LeanSet.add(edit self, item: Size) {
  claim every each: Size { @items.has(each) == (each == item or (old @items).has(each)) }
  claim @items.size == old @items.size + Int(not (old @items).has(item))

  @items.add(item)
  @peak = max(@peak, @items.size)
}

pub fn LeanSet.remove(edit self, item: Size) {
  claim every each: Size {
    @items.has(each) == (each != item and (old @items).has(each))
  }

  claim @items.size == old @items.size - Int((old @items).has(item))

  @items.swap_remove(item)
  if not is_lean(@items.size, @peak) {
    @items.shrink_to_fit()
    @peak = @items.size
  }
}

// The peak is the largest size since room was last given back. Waiting until most of that has gone
// spreads the cost of shrinking over many removals.
fn is_lean(size: Size, peak: Size) -> Bool { peak <= 8 or peak <= 4 * size }
