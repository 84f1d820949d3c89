// The grouping of the scripts' large graphs.

import foldgraph { Node }

// Each node's id is its position. Node 0 holds everything, and each group has `fan_out` members,
// apart from the last. The groups have the first ids.
pub data Tree { node_count: Size, fan_out: Size }

pub fn Tree.group_count(self) -> Int { (@node_count - 1).ceil_div(@fan_out) }

// The group that holds any node but 0.
pub fn Tree.parent_of(self, id: Int) -> Int { (id - 1) / @fan_out }

// All the groups are closed.
pub fn Tree.nodes(self) -> List<Node<Int>> {
  List.filled_by(@node_count, id => Node<Int> {
    id,
    parent: if id == 0 { none } else { @parent_of(id) },
    kind: if id < @group_count() { :closed } else { :leaf },
  })
}
