// The ids of the sample's stops, for any test that uses it. route.stet has those of the two ends.
pub const toilets = 2
pub const trail = 3
pub const pond = 4
pub const lunch = 5

// Any stop of the sample but its ends.
pub type Middle = Int where toilets <= it <= lunch

test "the tests' names for the sample's stops are right" {
  names = [toilets, trail, pond, lunch].filter_map(id => unwalked().route.find(id)?.name)
  expect names == ["Toilets", "Woodland trail", "Frog pond", "Lunch"]
}
