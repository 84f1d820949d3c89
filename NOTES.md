# Notes

## Open questions about the spec
- **When does a loop exist "only because of folding"?** A view can have exponentially many loops, so
  they aren't listed, and each bundle is flagged instead. A loop is any round trip along bundles. It
  counts as real if some round trip along real edges uses an edge of each of its bundles, even with
  detours between them. That has two results which you may not want. Here A, B and C are closed
  groups, which hold a1, a2 and so on.
  - With x → a1 → y → a2 → x, the loop x ⇄ A is `:real`, though the real trip has to leave A and go
    through y. The alternative is to allow no detours, and call it `:folding_only`.
  - With a1 ⇄ b1 and b2 ⇄ c1, both A ⇄ B and B ⇄ C are real, but their bundles are `:mixed`, since the
    figure of eight A → B → C → B → A isn't. The alternative is to count only loops that repeat no
    node, and call them `:real`, which could take far longer to work out.
- **Can the edges change later?** The spec has them supplied first, and then only groups change. So
  the nodes and edges of a graph are fixed, and other ones need a new graph.
- **Can an edge end at a group?** It's allowed, since a package can depend on another as a whole.
  Such an edge belongs to the group itself, so a real loop doesn't pass from it to a member. So
  with a1 → B and b1 → A, the loop A ⇄ B is `:folding_only`.

## Rules that must always hold
1. Every real edge is counted exactly once, in a visible bundle or inside a closed group.
2. The view depends only on the current grouping and which groups are open, and not on how I got
   there.
3. No group is ever inside itself. A move that would put it there is refused, and changes nothing.
4. If I apply the reported changes to my picture, I get the new view, and I'm told of nothing that
   didn't change.
5. Tracing a bundle gives me just the real edges that run between its two ends.
6. A loop that only folding made is never shown as real, and a real one is never blamed on folding.

## Other rules
- A group that's hidden can be opened, closed or moved, and shows as it was left when it reappears.
- Opening an open group, closing a closed one, or moving a node to where it is reports no changes.
- An open group is a visible node, and is the parent of its members. A group may be empty.
- Edges have a direction, so opposite edges are in different bundles. Repeated edges each count.
- An edge from a visible leaf or open group to itself is a bundle. One from a closed group to itself
  or to its own member is inside that group.
- A bundle or closed group is reported as updated when other real edges are behind it, even if there
  are as many as before.
- Tracing known nodes that have no bundle gives an empty list, and isn't refused.
- If a call's input has several problems, the refusal names one of them.
- Nodes and bundles are listed in the order that the nodes were given, apart from groups coming before
  their members.
