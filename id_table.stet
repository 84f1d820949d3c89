// Goes between the ids that a caller knows nodes by, and the positions that the rest of the code
// uses.

part of foldgraph

// Only a draft's table has ids that are forgotten. They stay in `list`, so that no other one moves.
type IdTable<Id: Key + Copy + Owned> { list: List<Id>, positions: Map<Id, Size> }
  claim every id, position in @positions { position < @list.size and @list[position] == id }

// Gives each node the position that it has in this list.
fn IdTable.of(nodes: [Node<Id>]) -> IdTable<Id> fails Problem<Id> {
  claim never panics
  claim if succeeds {
    result.list.size == nodes.size and every position, node in nodes {
      result.list[position] == node.id and result.positions.get(node.id) == position
    }
  }

  claim if fails problem { has_problem(nodes, [], problem) }

  var positions = Map<Id, Size>()
  for position, node in nodes {
    invariant every earlier in 0..position { positions.get(nodes[earlier].id) == earlier }
    invariant every id, earlier in positions { earlier < position and nodes[earlier].id == id }

    if positions.put(node.id, position) is not none { fail :duplicate(node.id) }
  }

  IdTable { list: nodes.map(node => node.id), positions }
}

// Gives an id the next position.
fn IdTable.push(edit self, id: read Id) {
  @positions[id] = @list.size
  @list.push(id)
}

fn IdTable.forget(edit self, position: Size) {
  proved require position < @list.size

  @positions.swap_remove(@list[position])
}

fn IdTable.position_of(self, id: read Id) -> Size fails Problem<Id> {
  @positions.get(id) else fail :unknown(id)
}

// The kinds aren't kept here, since they change whenever a group opens or closes.
fn IdTable.group_position(self, id: read Id, kinds: [Kind]) -> Size fails Problem<Id> {
  proved require kinds.size == @list.size
  claim never panics

  position = @position_of(id)
  if kinds[position] is :leaf { fail :not_a_group(id) }
  position
}

// Whether each node of a folding has an id of its own here, and each parent is a group.
spec fn IdTable.fits(self, folding: Folding) -> Bool {
  @list.size == folding.kinds.size
    and (every position, id in @list { @positions.get(id) == position })
    and every parent in folding.forest.parents {
      parent is not some(group) or folding.kinds[group] is not :leaf
    }
}
