fn rating_of(rows: [(Depth, Flow)]) -> Rating {
  var rating = Rating()
  for (depth, flow) in rows { rating.put(Point { depth, flow }) }
  rating
}

test "flow follows straight lines between the rows, and stops rising above them" {
  rating = rating_of([(20, 50), (10, 10)])
  expect rating.flow_at(0) == 0
  expect rating.flow_at(2.5) == 2.5
  expect rating.flow_at(10) == 10
  expect rating.flow_at(12.5) == 20
  expect rating.flow_at(20) == 50 and not rating.is_exceeded_by(20)
  expect rating.flow_at(20.01) == 50 and rating.is_exceeded_by(20.01)
}

test "a flow is rounded to the nearest thousandth" {
  rating = rating_of([(0, 0), (3, 1)])
  expect rating.flow_at(1) == 0.333 and rating.flow_at(2) == 0.667
}

test "a row replaces the one at its depth, and can be removed" {
  var rating = rating_of([(10, 10), (20, 50), (10, 15)])
  expect rating == rating_of([(10, 15), (20, 50)])
  rating.remove(10)
  expect rating == rating_of([(20, 50)])
}

test "deeper water can't flow less" {
  expect rating_of([(10, 10), (20, 9)]) fails Contradicts { .. }
  expect rating_of([(10, 10), (5, 11)]) fails Contradicts { .. }
}

test "a table needs two rows and some flow" {
  expect not rating_of([(10, 10)]).is_usable()
  expect not rating_of([(0, 0), (10, 0)]).is_usable()
  expect rating_of([(0, 0), (10, 1)]).is_usable()
}
