# Notes

## Rules that must always hold
1. Every real edge is counted exactly once, in a visible bundle or inside a closed group. Tracing
   either one gives just the real edges that it counts.
2. The view depends only on the current nodes, edges, grouping and open groups. So after any action,
   batch or restore, it's the view of a graph that's made afresh from those.
3. No group is ever inside itself. A move that would put it there is refused.
4. Applying the reported changes to a picture of the old view gives the new view, and nothing that
   didn't change is reported. On the way, nothing in the picture refers to a node that isn't there,
   and no group is inside itself.
5. A loop that only folding made is never shown as real, and a real one is never blamed on folding.
6. An edge keeps its number and ends until it's removed, and that number never goes to another edge.
   Saving and restoring gives the same graph, so this holds across a restore too.
7. A batch is done in order, and whole or not at all. A refused action or batch changes nothing, and
   uses up no numbers.
8. After an ungroup, just that group is gone. Its members are where it was, and every other node and
   every edge is as before. If edges are in its way, its refusal lists just those, and it goes through
   once they're removed.

## Other rules
- Any action or edit can name a hidden node. A hidden group shows as it was left when it reappears.
- Opening an open group, closing a closed one, or moving a node to where it is succeeds, and reports
  no changes.
- A group may be empty, and can be ungrouped whether it's open, closed or empty.
- Edges have a direction, so opposite edges are in different bundles. Repeated edges each count.
- An edge from a visible leaf or open group to itself is a bundle. One from a closed group to itself
  or to its own member is inside that group.
- An edge that ends at a group belongs to the group itself, so a real loop doesn't pass from it to a
  member. With a1 → B and b1 → A, the loop between the closed groups A and B is `:folding_only`.
- Bundles are listed in the order that their ends were given or added.
- Tracing known nodes that have no bundle gives an empty list, and isn't refused.
- If a call's input or one edit has several problems, the refusal names one of them.
- An edit that can't be done is refused, even if a later one in the batch would have put it right.
- The id of a node that's removed or ungrouped is free to be used again.
- A batch compares nodes by id. So one that's removed and added again as it was gets no change, though
  it's now last in the order of nodes.
- A node can't be added inside itself, since its id is still `:unknown` at that point.
