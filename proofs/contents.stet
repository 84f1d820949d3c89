// Lemmas about what a list of edits leaves, in the words of claims/contents.stet alone.

part of foldgraph

proof fn Contents.numbers_are_not_reused<Id: Equal + Copy + Owned>(self, batch: [Edit<Id>]) {
  decreases batch.size
  claim @edges.size <= @after_all(batch).edges.size
  claim every number, edge in @edges {
    @after_all(batch).edges[number] == edge or @after_all(batch).edges[number] is none
  }

  if batch.size > 0 { @numbers_are_not_reused(batch[..batch.size - 1]) }
}

proof fn Contents.ungrouping_keeps_the_rest<Id: Equal + Copy + Owned>(self, batch: [Edit<Id>]) {
  require only_ungroups(batch)
  decreases batch.size
  claim @after_all(batch).keeps_the_rest_of(self, batch)

  if batch.size > 0 { @ungrouping_keeps_the_rest(batch[..batch.size - 1]) }
}

proof fn Contents.edges_are_removed<Id: Equal + Copy + Owned>(
  self,
  batch: [Edit<Id>],
  numbers: [Int],
) {
  spec was = @after_all(batch)
  spec now = @after_all(with_removals(batch, numbers))

  require @allows(batch), numbers.strictly_sorted((a, b) => a < b)
  require every number in numbers { was.edges.get(number) is some(some(_)) }
  decreases numbers.size

  claim @allows(with_removals(batch, numbers))
  claim now.nodes == was.nodes and now.edges.size == was.edges.size
  claim every number, edge in now.edges {
    edge == if numbers.has(number) { none } else { was.edges[number] }
  }

  if numbers.last() is some(last) {
    earlier = numbers[..numbers.size - 1]
    @edges_are_removed(batch, earlier)
  }
}
