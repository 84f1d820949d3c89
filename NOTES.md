# Notes

## Open questions about the spec
- **Should a batch that runs out of edge numbers be refused?** There are 2^56, and adding an edge after
  the last one panics, which callers allow for with `except [foldgraph.edge_numbers_ran_out]`. No
  session gets that far, but a restore can start there, if the stored number is damaged or made up. A
  restore takes any next number up to 2^56, since the ticket gives no limit. A refusal would be a new
  case of `EditProblem`, which callers would have to match.

## Rules that must always hold
1. Every real edge is counted exactly once, in a visible bundle or inside a closed group.
2. The view depends only on the current nodes, edges, grouping and open groups, and not on how I got
   there. So after any batch, it's that of a graph made afresh from the current nodes and edges.
3. No group is ever inside itself. A move that would put it there is refused, and changes nothing.
4. If I apply the reported changes to my picture, I get the new view, and I'm told of nothing that
   didn't change. On the way, nothing refers to a node that isn't there, and no group is inside itself.
5. Tracing a bundle gives me just the real edges that run between its two ends.
6. A loop that only folding made is never shown as real, and a real one is never blamed on folding.
7. An edge keeps its number and ends until it's removed, and that number never goes to another edge.
8. A batch is done in order, and whole or not at all. A refused one changes nothing, and uses up no
   numbers.
9. After an ungroup, just that group is gone. Its members are where it was, and every other node and
   every edge is as before.
10. A graph that I save and restore is the same graph. Each edge keeps its number, and no number that
    was used before goes to another edge.
11. A refused ungroup lists just the edges that are in its way. If I remove those first, it goes
    through.

## Other rules
- A group that's hidden can be opened, closed or moved, and shows as it was left when it reappears.
- Opening an open group, closing a closed one, or moving a node to where it is reports no changes.
- An open group is a visible node, and is the parent of its members. A group may be empty.
- Edges have a direction, so opposite edges are in different bundles. Repeated edges each count.
- An edge from a visible leaf or open group to itself is a bundle. One from a closed group to itself
  or to its own member is inside that group.
- An edge that ends at a group belongs to the group itself, so a real loop doesn't pass from it to a
  member. With a1 → B and b1 → A, the loop between the closed groups A and B is `:folding_only`.
- A real loop may take detours. With x → a1 → y → a2 → x and A closed, x ⇄ A is `:real`.
- A figure of eight is a loop. With a1 ⇄ b1 and b2 ⇄ c1, both A ⇄ B and B ⇄ C are real, but their
  bundles are `:mixed`, since A → B → C → B → A isn't.
- A bundle or closed group is reported as updated when other real edges are behind it, even if there
  are as many as before. An edge that's removed and added again is another edge.
- Tracing known nodes that have no bundle gives an empty list, and isn't refused.
- If a call's input or one edit has several problems, the refusal names one of them.
- Nodes and bundles are listed in the order that the nodes were given or added, apart from groups
  coming before their members.
- A batch's edits are done in order, and each sees the ones before it, whether or not what it names is
  hidden. The first that can't be done is refused, even if a later one would have put it right.
- Removing a node removes all that's inside it, and every edge at any of them. Their ids are then free.
- Ungrouping frees the group's id, and its members keep their places in the order of nodes. The group
  may be open or closed, hidden or empty, but not a leaf.
- A batch compares nodes by id. So one that's removed and added again as it was gets no change, though
  it's now last in the order of nodes.
- A node can't be added inside itself, since its id is still `:unknown` at that point.
- A batch may pay for the size of the whole graph once, but not for each edit, and memory follows what
  the graph holds now. An ungroup may also take time for each member that it moves.
- Long ids may cost a batch room for each node, each edit and each change that it returns, but not for
  each edge or bundle that it leaves alone.
