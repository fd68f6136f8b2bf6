// It's 60 seconds from 0 to 1, and there's no way back.
fn one_way_town() -> Town { Town.new([5, 7], [10, 60, no_route, 20], [1]) }

test "a trip that takes exactly the limit is within it" {
  town = one_way_town()
  expect town.is_within(0, 1, 60) and not town.is_within(0, 1, 59)
}

test "crossing a district takes time too" { expect not one_way_town().is_within(1, 1, 19) }

test "a closed road is beyond any limit" { expect not one_way_town().is_within(1, 0, no_route) }

test "a map that doesn't fit together is refused" {
  expect Town.new([5, 7], [0, 0, 0], []) fails :wrong_travel_count
  expect Town.new([5], [0], [0, 1]) fails :unknown_district(1)
  expect Town.new([5], [0], [-1]) fails :unknown_district(-1)
}

test "an update of the wrong size changes nothing" {
  var town = one_way_town()
  expect town.set_demand([1]) fails :wrong_demand_count
  expect town.set_travel([1]) fails :wrong_travel_count
  expect town == one_way_town()
}
