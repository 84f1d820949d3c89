// Group 0 holds group 1, which holds leaf 2. Group 3 is empty.
fn nested(outer: Kind, inner: Kind) -> Folding {
  Folding.new(Forest.new([none, 0, 1, none]), [outer, inner, :leaf, :closed])
}

fn Folding.all_shown_as(self) -> List<Size> { List.filled_by(@kinds.size, node => @shown_as(node)) }

test "a node is shown as the outermost closed group around it" {
  expect nested(:open, :open).all_shown_as() == [0, 1, 2, 3]
  expect nested(:open, :closed).all_shown_as() == [0, 1, 1, 3]
  expect nested(:closed, each(Kind.open, Kind.closed)).all_shown_as() == [0, 0, 0, 3]
}

test "opening a group shows its members as they were left" {
  var folding = nested(:closed, :closed)
  expect folding.set_kind(0, :open) == [0, 1, 2]
  expect folding.all_shown_as() == [0, 1, 1, 3]
}

test "a hidden group opens without changing what anything is shown as" {
  var folding = nested(:closed, :closed)
  expect folding.set_kind(1, :open) == []
}

test "a move into a closed group hides all that moved" {
  var folding = nested(:open, :open)
  expect folding.move(1, 3) == [1, 2]
  expect folding.all_shown_as() == [0, 3, 3, 3]
  expect folding.is_visible(3) and not folding.is_visible(1)
}
