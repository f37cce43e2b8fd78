import ./samples { row_of_three, square }

test "a route takes the sprockets that the lever has chosen" {
  expect routes_from(row_of_three(), :down, 0).map(route => route.gearing)
    == [Quotient {}, Quotient { over: [1], under: [2] }, Quotient { over: [1, 3], under: [2, 5] }]
}

test "routes go both ways round a circuit, and stop when they're back" {
  routes = routes_from(square(), :up, 0)
  expect routes.filter(route => route.end == 2).map(route => route.shafts) == [[0, 1, 2], [0, 3, 2]]
  expect routes.count(route => route.is_circuit()) == 2 and routes.size == 9
}
