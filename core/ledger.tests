test "a place is listed only while it has edges" {
  var ledger = Ledger.new()
  for _ in 0..3 { ledger.push(:bundle(0, 1)) }
  for edge in [2, 0] { ledger.refile(edge, :inside(4)) }
  expect ledger.edges_in(:inside(4)) == [0, 2] and ledger.edges_in(:bundle(0, 1)) == [1]

  ledger.refile(1, :inside(4))
  expect ledger.filed.keys() == [:inside(4)] and ledger.count(:bundle(0, 1)) == 0
}
