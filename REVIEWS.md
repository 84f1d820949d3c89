# Reviews

## 2027-01-07, at 0cd1fc9: no bug found

### What I tried
- **Answers.** About 145,000 random actions and batches from an outside caller, against a model of my
  own, on graphs of up to 40 nodes. They had about 20,000 ungroups, reused ids, refusals part way
  through a batch, the highest and lowest edge numbers, and restores. I compared views, flags, traces,
  edge numbers and changes, and checked the picture after each single change. Six types of id gave
  the same answers: extreme Ints, texts of NULs, optionals, variants, tuples and lists of bytes.
- **Time.** 100,000 nodes and 500,000 edges, as one repeated edge, self-edges, a star, 50,000 separate
  loops, a dense block and a ring, and with long or patterned ids. Also a nest 100,000 deep, which I
  built, turned inside out and removed in batches. No call took over 4 s, apart from item 3 below.
- **Callers.** The README's examples print what it says. A program that adds the package can be
  released with `claim never panics` around its calls, which I tried with ten types of id.

### For the owner to decide
These are all documented, and none breaks a ticket, but each could hurt a user.

1. **A group with an edge of its own can't be ungrouped.** Add orders → web to the shop, and ungroup
   web. The batch is refused as `:has_edges`, though the ticket lists no such refusal. That doesn't
   say which edges are in the way, so the caller has to search `edges()`, and work out what earlier
   edits in the batch did. This is the open question in NOTES.md.
2. **Saving and restoring an edited graph renumbers its edges.** In the shop, remove edge 0, and
   restore the graph as the README shows. Orders → receipt was edge 1, and is now edge 0, and the next
   added edge gets 1. The README says to keep labels under those numbers, so a caller who doesn't
   renumber them too gets the wrong labels, with no warning. The batch ticket asks for this
   numbering, but there's no way to restore a graph with its numbers.
3. **Ungrouping a deep nest from the inside out is slow.** With 90,000 leaves inside 10,000 nested
   groups, one batch that ungroups them all took 97 s, and 0.05 s from the outside in. With 99,000
   leaves inside 1,000 it took 12 s, and at a depth of 20, 0.2 s. The ticket allows time for each
   member that's moved, and real groups are unlikely to nest so deeply.
4. **A batch can reorder the view and report no changes.** In the ungroup ticket's case 5, the nodes
   and the bundles both swap places, and the list of changes is empty, as that ticket asks. A caller
   who draws in the view's order has to call `view()` again to notice.

## 2027-01-07, at 42d125d: no bug found

### What I tried
I kept to what the review above doesn't mention, all from a program that adds the package.
- **History and order.** About 113,000 random actions and batches, a quarter of them refused, mixed
  with going back to saved copies of the graph. Each accepted one gave the same changes, in the same
  order, as on a graph made afresh. The view's order, the order of kinds of change and the text of
  each refusal matched a model of my own.
- **A real graph.** The same checks, for 385 actions on the imports of Python's standard library, with
  874 nodes and 3,379 edges, where packages have edges of their own.
- **JavaScript and Wasm.** Both builds printed just what the native one did, for all of the above, and
  for 100,000 nodes and 500,000 edges as a bushy tree, one chain and one group. On those large runs,
  Wasm took up to twice as long as native code, and JavaScript five to seven times.
- **Time.** A graph that has been fully opened and folded again is as quick as a fresh one. A batch of
  131,072 moves along a chain that deep took at most 0.25 s, in each of four orders. Judging a loop of
  131,072 stops took 9 ms. Opening 1,000 groups one call at a time, with 500,000 edges, took 33 s,
  which the README warns of and the batch ticket accepts.
- **Callers.** A program under `must only panic explicitly` can be released, as the README says, and
  the package's own release passes. Nodes and edges went through JSON and gave the same view. With 200
  tasks sending batches to one graph, half of them refused, no edge number was skipped or repeated.

### For the owner to decide
The four items above still stand. This one breaks no ticket either.

1. **A batch needs more memory than the README suggests.** It says that a batch "needs room for a
   second graph", but the peak is three to five times the graph's size, and grows with the length of
   the ids. So a caller who sets a limit of twice the graph's size runs out of memory on one edit.
   These are the smallest limits for `tasks.isolated`, to within 8 MB, under which I could copy a graph,
   and copy it and then apply `[:remove_edge(0)]`. It had 100,000 nodes, ten to a group, and 500,000
   random edges.

   | Text ids of | All closed | With the batch | All open | With the batch |
   |-|-|-|-|-|
   | 8 bytes | 80 MB | 264 MB | 208 MB | 616 MB |
   | 100 bytes | 96 MB | 432 MB | 224 MB | 912 MB |
   | 200 bytes | 120 MB | 624 MB | 248 MB | 1,264 MB |
