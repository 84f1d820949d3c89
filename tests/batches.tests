import foldgraph { Edit, EditProblem, Graph, Kind, Node, Refusal }
import ./sample { edge_list, link, shop, told, view_text }

fn add(id: Str, kind: Kind, parent: Text? = none) -> Edit<Text> {
  :add_node(Node { id, parent, kind })
}

test "a hidden edge makes a loop real, until it's removed" {
  var graph = shop()
  expect told(graph.apply([link("receipt", "cart")]))
    == "~web[1] ~web>orders:1(real) ~orders>web:1(real) [2] []"
  expect told(graph.apply([:remove_edge(2)]))
    == "~web[0] ~web>orders:1(folding_only) ~orders>web:1(folding_only) [] [2]"
}

test "an edge that's removed and added again is another edge" {
  var graph = shop()
  expect told(graph.apply([:remove_edge(0), link("cart", "orders")]))
    == "~web>orders:1(folding_only) [2] [0]"
  expect graph.trace("web", "orders") == [2]
  expect edge_list(graph) == "1:orders>receipt 2:cart>orders"

  fresh = Graph.new(graph.nodes(), graph.edges().map(each => each.edge))
  expect edge_list(fresh) == "0:orders>receipt 1:cart>orders"
}

test "a closed group is updated when its inner edges are swapped for as many others" {
  var graph = shop()
  graph.apply([link("cart", "receipt")])
  expect told(graph.apply([:remove_edge(2), link("cart", "receipt")])) == "~web[1] [3] [2]"
  expect graph.trace_inside("web") == [3]
}

test "a group's edges to itself and to its member are inside it, until it opens" {
  var graph = shop()
  expect told(graph.apply([link("web", "cart"), link("web", "web")])) == "~web[2] [2, 3] []"
  expect graph.trace_inside("web") == [2, 3]

  graph.open("web")
  expect graph.trace_inside("web") == []
  expect graph.trace("web", "cart") == [2] and graph.trace("web", "web") == [3]
  expect view_text(graph)
    == "web cart receipt orders web>web:1(real) web>cart:1 cart>orders:1 orders>receipt:1"
}

test "a group goes with its members and their edges, whose numbers aren't used again" {
  var graph = shop()
  expect told(graph.apply([:remove_node("web")])) == "-web>orders -orders>web -web [] [0, 1]"
  expect graph.node("cart") fails :unknown("cart")
  expect told(graph.apply([link("orders", "orders")])) == "+orders>orders:1(real) [2] []"
}

test "a node that's removed and added again is updated, and goes last" {
  var graph = shop()
  expect told(graph.apply([:remove_node("web"), add("web", :leaf), link("web", "orders")]))
    == "-orders>web ~web ~web>orders:1 [2] [0, 1]"
  expect view_text(graph) == "orders web web>orders:1"
}

test "a node that comes back as it was isn't reported, and outlasts its first group" {
  var graph = shop()
  graph.apply([add("pay", :leaf)])
  expect told(graph.apply([:remove_node("pay"), add("pay", :leaf)])) == "[] []"
  graph.apply([:remove_node("cart"), add("cart", :leaf), :remove_node("web")])
  expect view_text(graph) == "orders pay cart"
}

test "a graph can be emptied, and built up from nothing" {
  var graph = shop()
  graph.apply([:remove_node("web"), :remove_node("orders")])
  expect graph.nodes() == [] and graph.edges() == []
  expect told(graph.apply([add("A", :open), add("a", :leaf, "A"), link("a", "A")]))
    == "+A +a +a>A:1 [2] []"
}

test "an edge that went with a node can't be removed" {
  var graph = shop()
  expect graph.apply([:remove_node("cart"), add("cart", :leaf), :remove_edge(0)]) fails Refusal {
    position: 2,
    problem: :unknown_edge(0),
  }
}

test "a node can't be added inside itself" {
  var graph = shop()
  expect graph.apply([add("A", :open, "A")]) fails Refusal {
    position: 0,
    problem: :node(:unknown("A")),
  }
}

test "a group is added before a node moves in, and removed after it has moved out" {
  var graph = shop()
  expect told(graph.apply([add("back", :open), :move("orders", "back")])) == "+back ~orders [] []"
  expect told(graph.apply([:move("orders", none), :remove_node("back")])) == "~orders -back [] []"
}

test "two groups change places without either being inside itself" {
  var graph =
    Graph<Text>.new([Node { id: "A", kind: :open }, Node { id: "B", parent: "A", kind: :open }], [])
  expect told(graph.apply([:move("B", none), :move("A", "B")])) == "~B ~A [] []"
}

test "that holds too when a group between them doesn't change" {
  var graph = Graph<Text>.new([], [])
  graph.apply([add("A", :open), add("B", :open, "A"), add("C", :open, "B")])
  expect told(graph.apply([:move("B", none), :move("A", "C")])) == "~B ~A [] []"
}

test "what came and went within a batch isn't reported, but uses up its numbers" {
  var graph = shop()
  expect told(graph.apply([])) == "[] []"
  outcome = graph.apply([
    :open("web"),
    add("draft", :leaf),
    link("draft", "cart"),
    :remove_node("draft"),
    :close("web"),
  ])

  expect told(outcome) == "[2] [2]"
  expect graph.apply([link("cart", "orders")]).added_edges == [3]
}

fn expect_refusal(
  edit graph: Graph<Text>,
  batch: [Edit<Text>],
  position: Size,
  problem: EditProblem<Text>,
) {
  expect graph.apply(batch) fails refusal and refusal == Refusal { position, problem }
  expect graph.nodes() == shop().nodes() and graph.edges() == shop().edges()
  expect graph.view() == shop().view()
}

test "a refused batch names its first bad edit, changes nothing, and uses up no numbers" {
  var graph = shop()
  expect_refusal(
    edit graph,
    [add("pay", :leaf), link("pay", "orders"), add("ui", :closed, "web"), :move("web", "ui")],
    3,
    :node(:inside_itself("web")),
  )
  expect_refusal(edit graph, [:remove_edge(0), :remove_edge(0)], 1, :unknown_edge(0))
  expect_refusal(
    edit graph,
    [:remove_node("web"), link("orders", "cart")],
    1,
    :node(:unknown("cart")),
  )
  expect_refusal(edit graph, [add("cart", :leaf)], 0, :node(:duplicate("cart")))
  expect_refusal(edit graph, [add("pay", :leaf, "orders")], 0, :node(:not_a_group("orders")))
  expect graph.apply([link("cart", "orders")]).added_edges == [2]
}

test "a bad move is refused even if a later edit would have put it right" {
  var graph = shop()
  batch: List<Edit<Text>> = [add("ui", :open, "web"), :move("web", "ui"), :move("ui", none)]
  expect_refusal(edit graph, batch, 1, :node(:inside_itself("web")))
}

test "an edge that the graph doesn't have can't be removed" {
  var graph = shop()
  number = each(-1, 2, Int.min_value(), Int.max_value())
  expect graph.apply([:remove_edge(number)]) fails refusal
    and refusal == Refusal { position: 0, problem: :unknown_edge(number) }
}

test "ungrouping a closed group shows its members, with the same edges" {
  var graph = shop()
  expect told(graph.apply([:ungroup("web")]))
    == "-web>orders -orders>web +cart +receipt -web +cart>orders:1 +orders>receipt:1 [] []"
  expect graph.trace("cart", "orders") == [0] and graph.trace("orders", "receipt") == [1]
  expect graph.view().nodes.map(node => (node.id, node.parent))
    == [("cart", none), ("receipt", none), ("orders", none)]
}

test "an open group's members are updated before it goes, and no bundle changes" {
  var graph = shop()
  graph.open("web")
  expect told(graph.apply([:ungroup("web")])) == "~receipt ~cart -web [] []"
  expect graph.node("cart").parent is none and graph.node("receipt").parent is none
}

test "ungrouping a hidden group changes nothing in the view" {
  var graph = shop()
  graph.apply([add("ui", :open, "web"), :move("cart", "ui")])
  expect told(graph.apply([:ungroup("ui")])) == "[] []"
  expect graph.node("cart").parent == "web"
  expect graph.node("ui") fails :unknown("ui")
}

test "members go into the group that held theirs, and deeper nodes stay in their own" {
  var graph = shop()
  graph.apply([
    add("site", :open),
    :move("web", "site"),
    add("ui", :closed, "web"),
    :move("cart", "ui"),
  ])

  expect told(graph.apply([:ungroup("web")]))
    == "-web>orders -orders>web +receipt +ui[0] -web +orders>receipt:1 +ui>orders:1 [] []"
  expect graph.node("cart").parent == "ui"
  expect graph.view().nodes.map(node => (node.id, node.parent))
    == [("site", none), ("receipt", "site"), ("orders", none), ("ui", "site")]
}

test "an ungrouped id is free, and a group that's drawn again as it was isn't reported" {
  var graph = shop()
  outcome = graph.apply([
    :ungroup("web"),
    add("web", :closed),
    :move("cart", "web"),
    :move("receipt", "web"),
  ])

  expect told(outcome) == "[] []"
  expect graph.view().nodes.map(node => node.id) == ["orders", "web"]
  expect graph.trace("web", "orders") == [0]
}

test "an empty group can be ungrouped" {
  var graph = shop()
  graph.apply([add("box", :closed)])
  expect told(graph.apply([:ungroup("box")])) == "-box [] []"
}

test "an ungroup moves what the earlier edits left in the group" {
  var graph = shop()
  graph.apply([
    add("site", :open),
    :move("cart", none),
    :move("orders", "web"),
    :remove_node("receipt"),
    add("pay", :leaf, "web"),
    :move("web", "site"),
    :ungroup("web"),
  ])

  expect graph.nodes().map(node => (node.id, node.parent))
    == [("cart", none), ("orders", "site"), ("site", none), ("pay", "site")]
}

test "only a group that's still there can be ungrouped" {
  var graph = shop()
  expect_refusal(edit graph, [:ungroup("orders")], 0, :node(:not_a_group("orders")))
  expect_refusal(edit graph, [:ungroup("web"), :ungroup("web")], 1, :node(:unknown("web")))
  expect_refusal(edit graph, [:ungroup("web"), add("pay", :leaf, "web")], 1, :node(:unknown("web")))
}

test "a group with an edge of its own can't be ungrouped, until that edge is removed" {
  var graph = shop()
  own = each(link("web", "orders"), link("orders", "web"), link("web", "web"), link("cart", "web"))
  expect_refusal(edit graph, [own, :ungroup("web"), :remove_edge(2)], 1, :has_edges("web", [2]))

  graph.apply([own])
  expect graph.apply([:ungroup("web")]) fails Refusal {
    position: 0,
    problem: :has_edges("web", [2]),
  }

  expect graph.apply([:remove_edge(2), :ungroup("web")]).removed_edges == [2]
  expect edge_list(graph) == "0:cart>orders 1:orders>receipt"
}

test "an edge that went with its other end doesn't stop an ungroup" {
  var graph = shop()
  graph.apply([link("web", "orders")])
  graph.apply([:remove_node("orders"), add("orders", :leaf), :ungroup("web")])
  expect view_text(graph) == "cart receipt orders"
}

test "an edge that's added between two ungroups stops the second" {
  var graph = shop()
  batch: List<Edit<Text>> = [
    add("box", :open),
    :ungroup("box"),
    link("orders", "web"),
    :ungroup("web"),
  ]
  expect_refusal(edit graph, batch, 3, :has_edges("web", [2]))
}

test "a refused ungroup lists the group's own edges, each once, and goes through without them" {
  var graph = shop()
  graph.apply([
    link("orders", "web"),
    link("web", "web"),
    link("cart", "web"),
    link("receipt", "cart"),
  ])
  expect graph.apply([:ungroup("web")]) fails refusal
    and refusal == Refusal { position: 0, problem: :has_edges("web", [2, 3, 4]) }
  graph.apply([:remove_edge(2), :remove_edge(3), :remove_edge(4), :ungroup("web")])
  expect graph.edges().map(each => each.number) == [0, 1, 5]
}

test "it lists them as the batch's earlier edits left them" {
  var graph = shop()
  graph.apply([link("orders", "web"), link("web", "cart")])
  earlier: List<Edit<Text>> = [:remove_node("orders"), link("web", "receipt")]
  expect graph.apply(earlier + [:ungroup("web")]) fails refusal
    and refusal == Refusal { position: 2, problem: :has_edges("web", [3, 4]) }

  outcome = graph.apply(earlier + [:remove_edge(3), :remove_edge(4), :ungroup("web")])
  expect outcome.added_edges == [4] and outcome.removed_edges == [0, 1, 2, 3, 4]
  expect view_text(graph) == "cart receipt"
}

test "a refusal has a message" {
  refusals: List<Refusal<Int>> = [
    Refusal { position: 0, problem: :node(:unknown(7)) },
    Refusal { position: 3, problem: :unknown_edge(8) },
    Refusal { position: 4, problem: :has_edges(9, [1, 5]) },
  ]

  expect refusals.map(refusal => "{refusal}")
    == ["edit 0: there's no node 7", "edit 3: there's no edge 8", "edit 4: 9 has edges of its own"]
}
