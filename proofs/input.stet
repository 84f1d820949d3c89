// Lemmas that tie a circle among the caller's ids to one among the nodes' positions.

part of foldgraph

spec fn locates_the_parents<Id: Equal>(nodes: [Node<Id>], parents: [Size?]) -> Bool {
  parents.size == nodes.size
    and (every j in 0..nodes.size {
      every i in 0..j { nodes[i].id != nodes[j].id }
    })
    and every position, node in nodes {
      if parents[position] is some(group) {
        group < nodes.size and node.parent == nodes[group].id
      } else {
        node.parent is none
      }
    }
}

proof fn walks_match<Id: Equal>(nodes: [Node<Id>], parents: [Size?], node: Size, steps: Int) {
  require locates_the_parents(nodes, parents), node < nodes.size, steps >= 0
  decreases steps
  claim if above(parents, node, steps) is some(group) {
    group < nodes.size and group_above(nodes, nodes[node].id, steps) == nodes[group].id
  } else {
    group_above(nodes, nodes[node].id, steps) is none
  }

  if steps > 0 { walks_match(nodes, parents, node, steps - 1) }
}

proof fn circles_match<Id: Equal>(nodes: [Node<Id>], parents: [Size?], node: Size) {
  require locates_the_parents(nodes, parents), node < nodes.size
  claim is_on_circle(parents, node) == any steps in 1..nodes.size + 1 {
    group_above(nodes, nodes[node].id, steps) == nodes[node].id
  }

  prove every steps in 1..nodes.size + 1 {
    (above(parents, node, steps) == node)
      == (group_above(nodes, nodes[node].id, steps) == nodes[node].id)
  } by {
    walks_match(nodes, parents, node, steps)
  }
}

proof fn has_no_circle<Id: Equal>(nodes: [Node<Id>], grouping: Forest) {
  require locates_the_parents(nodes, grouping.parents)
  claim every id: Id {
    every steps in 1..nodes.size + 1 { group_above(nodes, id, steps) != id }
  }

  prove every id: Id {
    every steps in 1..nodes.size + 1 { group_above(nodes, id, steps) != id }
  } by {
    if nodes.find_where(node => node.id == id) is some(position) {
      nothing_is_on_a_circle(grouping, position)
      circles_match(nodes, grouping.parents, position)
    }
  }
}

proof fn stranger_has_no_group<Id: Equal>(nodes: [Node<Id>], id: Id, steps: Int) {
  require steps > 0, nodes.find_where(node => node.id == id) is none
  decreases steps
  claim group_above(nodes, id, steps) is none

  if steps > 1 { stranger_has_no_group(nodes, id, steps - 1) }
}
