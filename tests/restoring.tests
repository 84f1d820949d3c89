import foldgraph { Refusal }
import ./sample { edge_list, link, restored, shop, told }

test "a restored graph's edges keep their numbers" {
  var graph = shop()
  graph.apply([:remove_edge(0)])
  graph = restored(graph)
  expect edge_list(graph) == "1:orders>receipt"
  expect graph.trace("orders", "web") == [1]
  expect graph.apply([:remove_edge(0)]) fails Refusal { position: 0, problem: :unknown_edge(0) }
  expect told(graph.apply([link("cart", "orders")]))
    == "+web>orders:1(folding_only) ~orders>web:1(folding_only) [2] []"
}

test "a restored graph doesn't use a number again, even if it has no edges left" {
  var graph = shop()
  graph.apply([:remove_edge(1)])
  graph = restored(graph)
  expect graph.apply([link("orders", "cart")]).added_edges == [2]
  graph.apply([:remove_edge(0), :remove_edge(2)])
  expect graph.edges() == []
  graph = restored(graph)
  expect graph.apply([link("orders", "cart")]).added_edges == [3]
}
