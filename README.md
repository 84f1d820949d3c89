# foldgraph
This Stet package is for programs that show a graph too large to draw whole, such as a browser of a
system's modules. Such a program puts the nodes in groups, and lets its user open and close them. You
give the package your nodes, groups and edges. It tells you what should be on the screen, and after
each step, just what changed there. Layout and drawing are left to you.

A **node** is either a leaf or a **group**, which holds other nodes, its members. An open group is
shown with its members. A closed group is shown as one node, and hides all that's inside it.

The edges that you give are the **real edges**. If an edge's end is hidden, the edge is shown as
ending at the visible group that hides it. All the edges that then run from one visible node to
another make one **bundle**, which you can draw as one arrow. An edge with both ends in the same
closed group is counted inside that group instead. The visible nodes and their bundles are the **view**.

Closing groups, or **folding**, can make a loop appear where the real edges have none. The package
flags those loops, so that your user isn't shown a circular dependency that doesn't exist.

## Getting started
Make a program, and add the package to it:

```sh
stet new shop tool empty
cd shop
stet add PATH/TO/foldgraph local/foldgraph
```

The program below has a closed group, web, which holds cart and receipt. It prints the view's bundles,
opens the group, and prints what to erase and draw. Put it in src/main.stet, and run it with `stet run`.

```stet
import local/foldgraph { Edge, Graph, Node }

fn main() {
  nodes: List<Node<Text>> = [
    Node { id: "web", kind: :closed },
    Node { id: "cart", parent: "web" },
    Node { id: "receipt", parent: "web" },
    Node { id: "orders" },
  ]

  edges: List<Edge<Text>> = [
    Edge { from: "cart", to: "orders" },
    Edge { from: "orders", to: "receipt" },
  ]

  var graph = Graph.new(nodes, edges)
  for bundle in graph.view().bundles {
    behind = graph.trace(bundle.from, bundle.to)
    Console.print("{bundle.from} -> {bundle.to} is {bundle.loops}, with edges {behind}")
  }

  for change in graph.open("web") {
    match change {
      :bundle_removed(from, to) => Console.print("erase {from} -> {to}")
      :node_removed(id) => Console.print("erase {id}")
      :node_updated(node) | :node_added(node) => Console.print("draw {node.id}")
      :bundle_updated(bundle) | :bundle_added(bundle) => {
        Console.print("draw {bundle.from} -> {bundle.to}")
      }
    }
  }
}
```

It prints this:

```text
web -> orders is folding_only, with edges [0]
orders -> web is folding_only, with edges [1]
erase web -> orders
erase orders -> web
draw web
draw cart
draw receipt
draw cart -> orders
draw orders -> receipt
```

While web is closed, it and orders seem to depend on each other. The real edges only run from cart to
orders to receipt, so both bundles are flagged as `folding_only`.

demo/main.stet is a longer example. Run it from this folder with `stet run demo/main.stet`.

## Calls
A node is known by its **id**, which you choose. An id can be of any type that can be a Map's key and
borrows nothing, so use Text and not Str. A real edge is known by its **number**, so keep its label or
weight under that. `Graph.new` numbers its edges from 0 in the order given, and each edge that's added
later gets the next number that the graph has never used.

| Call | What it does |
|-|-|
| `Graph.new(nodes, edges)` | Makes a graph. Each node is a `:leaf`, or an `:open` or `:closed` group |
| `view()` | Returns the visible nodes, groups before their members, and the bundles between them |
| `open(group)`, `close(group)` | Open or close a group, and return the changes to the view |
| `open_only(groups)` | Opens these groups, closes all the others, and returns the net changes |
| `move(node, into)` | Moves a group or a leaf into a group, or to the top for `none`, and returns the changes |
| `apply(batch)` | Does a list of edits all at once, as "Editing in batches" says |
| `trace(from, to)` | Returns the numbers of a bundle's real edges, in rising order |
| `trace_inside(group)` | Does the same for the real edges that have both ends in a visible closed group |
| `judge_loop(stops)` | Says whether the loop through these visible nodes is `:real` or `:folding_only` |
| `shown_as(node)` | Returns the visible node that stands for a node |
| `node(id)`, `nodes()` | Return nodes as they are now, whether or not they're visible |
| `edges()` | Returns the real edges with their numbers, in rising order |
| `next_edge_number()` | Returns the number that the next added edge will get |
| `Graph.restore(nodes, edges, next_edge_number)` | Makes a saved graph again from those three, with the same edge numbers |

`open`, `close`, `open_only` and `move` are the **actions**. Apply an action's changes in order, and
nothing in your picture will ever refer to a node that isn't there, or be inside itself. A bundle or a
closed group is also reported as updated when other real edges are behind it, even if there are as many.

A call that's refused, other than `apply`, fails with a `Problem`. That's `:unknown`, `:duplicate`,
`:not_a_group` or `:inside_itself`, with the id at fault.

## Loops
A loop is a round trip along bundles, and may pass a node more than once. It's real if a round trip
along real edges uses an edge of each of its bundles, even by way of other visible nodes. A bundle's
`loops` field describes the loops through it:

| Flag | Meaning |
|-|-|
| `:no_loop` | There are none |
| `:real` | All are real |
| `:mixed` | Some are real, and some exist only because of folding. `judge_loop` tells them apart |
| `:folding_only` | All exist only because of folding |

## Editing in batches
To add or remove nodes and edges, give `apply` a **batch**, which is a list of edits. Add these lines to
the end of the example's `main`, and it also prints the two lines below them:

```stet
outcome = graph.apply([
  :add_node(Node { id: "pay", parent: "web" }),
  :add_edge(Edge { from: "pay", to: "orders" }),
  :remove_node("cart"),
])

Console.print("added {outcome.added_edges}, removed {outcome.removed_edges}")
_ = graph.apply([:remove_edge(1), :remove_edge(0)]) catch refusal { Console.print("{refusal}") }
```
```text
added [2], removed [0]
edit 1: there's no edge 0
```

| Edit | What it does |
|-|-|
| `:add_node(node)` | Adds a leaf or a group, last in the order of nodes |
| `:remove_node(id)` | Removes a node, all that's inside it, and every edge at any of them |
| `:add_edge(edge)` | Adds an edge, with the next unused number |
| `:remove_edge(number)` | Removes an edge |
| `:open(group)`, `:close(group)`, `:move(node, into)` | Do the same as those actions |
| `:ungroup(group)` | Removes just the group. Its members go to where it was, and all the edges stay |

Edits are done in order, and each sees the ones before it. The `Outcome` has the net `changes` to the
view, and the numbers of the `added_edges` and `removed_edges`, rising. An edge that the batch added
and removed is in both lists. A batch's changes aren't sorted by kind, as an action's are, because a group
may have to be added before a member moves in, or removed after one has moved out.

If an edit can't be done, nothing changes, and `apply` fails with a `Refusal`. That has the edit's
`position`, from 0, and its `problem`, which is `:node` with a `Problem`, `:unknown_edge` with a
number, or `:has_edges` with a group and a list of numbers. A group can't be ungrouped while an edge
starts or ends at the group itself, since that edge would lose an end. Its members' edges don't matter.
The list has all the edges that are in the way at that point in the batch, rising, and one that the
batch added has the number that it would have got. Send the batch again with a `:remove_edge` for each,
just before the ungroup, and that goes through.

A graph has 2^56 edge numbers, and adding an edge after the last one has been used panics. No session
gets that far, but a restore can start there if the stored number is damaged or made up.

## Saving and restoring
A graph's nodes, its numbered edges and its next unused number are plain data, which you can store as
JSON or in any other way. These lines go on from the last ones:

```stet
(saved_nodes, saved_edges, next) = (graph.nodes(), graph.edges(), graph.next_edge_number())
var restored = Graph.restore(saved_nodes, saved_edges, next)
added = restored.apply([:add_edge(Edge { from: "receipt", to: "pay" })]).added_edges
Console.print("kept {restored.trace("pay", "orders")}, added {added}")
```
```text
kept [2], added [3]
```

The restored graph answers every call and batch as the saved one would. Restoring costs about as much
as `Graph.new`, however large the numbers are. It refuses bad nodes and ends with the same `Problem`.
The edges' numbers have to be rising, and below the next unused one, or it fails with a
`NumberProblem`: `:not_rising` or `:too_high`, with the first number at fault.

## Speed
An action visits only the nodes that it hides or shows differently, and their edges, though
`open_only` looks at every node, and `move` at each group around its target. If any bundle changed,
the loop flags are then worked out again from all the visible bundles, so to open many groups, use one
`open_only`. The flags and `judge_loop` also take longer if thousands of separate real loops share a
bundle: about 1 ms for 50,000.

A batch makes the graph afresh and compares the two views, so one edit takes about as long as 10,000.
Send all the edits that you have together, and use `open`, `close` or `move` for a single one of
those. An ungroup also takes time for each member that it moves, so ungroup nested groups from the
outside in, which moves each node once.

Groups can nest to any depth, and a graph's memory stays in proportion to the nodes and edges that it
has now, however many actions it goes through. These times are from test/large.stet, whose edges are random:

| Nodes and edges | `new` | Open every group | Close a small group, with all else open | 10,000 edits, with all closed | With all open |
|-|-|-|-|-|-|
| 5,000 and 25,000 | 5 ms | 15 ms | 1 ms | 5 ms | 15 ms |
| 100,000 and 500,000 | 0.12 s | 0.6 s | 40 ms | 0.15 s | 1 s |

## Memory
**A small batch peaks at 2.4 to 5 times the graph's size, so a limit of six times leaves a margin.**
That includes the graph itself, whose size is what a copy of it takes, before or after the batch,
whichever is more. The peak is about three times with many edges for each node, and the most that was
measured was five times, for a chain of nested groups with Int ids and no edges.

A large batch also needs room for its edits, and about 200 bytes and two ids for each change that it
returns. Long ids cost room for each node, edit and change, and not for the edges and bundles that the
batch leaves alone.

These are the smallest limits for `tasks.isolated` under which a graph with Text ids could be copied,
and then edited. Later batches need more than the first, since a copy has no spare room in its lists.

| Nodes and edges | Groups | Ids of | The graph | With its first batch | With later ones |
|-|-|-|-|-|-|
| 5,500 and 500,000 | Closed | 8 bytes | 106 MB | 268 MB, or 2.5 times | 312 MB, or 2.9 times |
| 5,500 and 500,000 | Closed | 200 bytes | 109 MB | 274 MB, or 2.5 times | 316 MB, or 2.9 times |
| 5,500 and 500,000 | Open | 8 bytes | 179 MB | 440 MB, or 2.5 times | 496 MB, or 2.8 times |
| 5,500 and 500,000 | Open | 200 bytes | 181 MB | 448 MB, or 2.5 times | 504 MB, or 2.8 times |
| 100,000 and 500,000 | Open | 200 bytes | 246 MB | 664 MB, or 2.7 times | 744 MB, or 3.0 times |
| 100,000 and none | Closed | 200 bytes | 65 MB | 246 MB, or 3.8 times | 268 MB, or 4.1 times |

## What's proved
The compiler proves these rules for graphs of any size, whether or not they have been edited.

### The view
- Every real edge is counted exactly once in the view, in the bundle between its visible ends or
  inside the closed group that holds both. No bundle is empty.
- The view lists each node that no closed group hides, once, and no others.
- A trace returns just the numbers of the real edges of its bundle or group, in rising order.
- The view doesn't depend on how you got there. If two graphs list the same nodes and edges in the
  same order, with the same grouping and open groups, their views are equal. If their edges have the
  same numbers, so are their traces.
- Each bundle's flag means just what the table of flags says, and `judge_loop` is right about any list
  of stops. So a loop that only folding made is never shown as real, and a real one is never blamed
  on folding.

### Actions and their changes
- An action or a batch returns one change for each node or bundle that came, went or changed in the
  view, and nothing else. A bundle or closed group has changed if other real edges are behind it.
- If you apply those changes to the old view, you get the new one's nodes and bundles, though maybe in
  another order. A change of order alone isn't reported.
- No group is ever inside itself. A move of a known node is refused just when its target isn't a
  group, or is that node or inside it.
- A refused action changes nothing. Any other changes just the grouping or open groups that it was
  asked to.

### Batches
- A batch leaves just the nodes and edges that its edits would, done one by one. Its lists of added
  and removed edges are exact.
- A batch is refused just when one of its edits can't be done, with the position and problem of the
  first. It then changes nothing, and uses up no numbers.
- After an ungroup, just that group is gone. Its members are where it was, and the other nodes, the
  order of nodes and all the edges are as before. It's refused just when the id is unknown, is a leaf,
  or is an end of an edge.
- An ungroup that's refused over edges lists just those at the group itself at that point in the
  batch, in rising order, each once. With those removed just before it, it can be done.
- An edge keeps its number and ends until it's removed, and that graph never gives the number to
  another edge.

### Making and restoring a graph
- `Graph.new` and `Graph.restore` accept all valid input and no other, and the graph has the nodes and
  edges that it was given. When a restore refuses a number, that's the first one at fault.
- Any graph can be restored from its nodes, edges and next unused number. It then has the same three,
  and the same view. So its traces are the same, a batch leaves the same nodes and edges or gets the
  same refusal, and no number that was used before goes to another edge.

### Every call
- When a call is refused, it names a problem that's really there.
- Every call in the table of calls ends. None panics, unless memory runs out, or a batch adds an edge
  after the graph's last edge number has been used.

### Where the proofs stop
- They're checked for Int ids, Text ids and one record type, in proved.stet. The code is the same for
  other types, but isn't proved for them.
- They take the standard library's lists, maps, sets and sorts to do what those claim.
- The proof that equal graphs list their views in the same order assumes that two helpers return. They
  are the standard library's `Optional.map`, and `parents_first`, which is separately proved to.
- They rest on the definitions in claims/definitions.stet of words such as "visible", and on those in
  claims/contents.stet of what each edit means.

## What's only tested
- The order of an action's or a batch's changes is safe to apply, and doesn't depend on history,
  such as whether the graph was restored.
- What's saved can go through JSON, and restoring doesn't pay for the size of the numbers.
- The view lists groups before their members, and otherwise keeps the nodes in the order given.
- Each problem and refusal has the right message, and so does the panic after the last edge number.
- Memory doesn't build up over a long session (test/memory.stet), and a small action isn't slowed by
  what's hidden around it (test/speed.stet).
- Small batches fit in five times the graph's size, and long ids cost no room for each edge or bundle,
  in a batch, `Graph.new` or `Graph.restore` (test/batch_memory.stet).
- A batch doesn't pay for the graph's size with each edit, however deeply groups nest, and an ungroup
  doesn't pay for what its members hold (test/batch_speed.stet).

The tests also compare every call with a plain model, on random graphs of up to 80 nodes, and on
smaller ones with text and record ids or invalid input. test/large.stet checks the changes and flags
on graphs of up to 100,000 nodes. It prints the times under "Speed", but nothing fails if those get worse.

To check all this yourself, run `stet prove --thorough` and then `stet test --thorough --scripts` in this
folder. AGENTS.md says where things are in the code.

## Proving that your program doesn't panic
`stet add` says that the package has 75 unproved guards, which are checks that panic if they fail, and 6
loops that may not terminate. That count leaves out most of the proofs above, which show that the
guards never fail, and that the loops end.

Stet won't release a program that calls this package under `must not panic`. Write `claim never panics`
in your own function instead, which it can prove, or use `must only panic explicitly`. If the function
calls `apply`, end that claim with `except [foldgraph.edge_numbers_ran_out]`. Restoring needs no
exception. proved.stet makes that claim of every call. slow/caller.sh proves it of batches and restores
in a separate program with its own type of id. That takes minutes and isn't part of `stet test`, so run
it after you change the package.
