import ./soup { Passenger }

test "with no conditions, it takes three trips over and two back" {
  expect shortest_crossing([])?.size == 5
}

test "there's no crossing if three pairs have to be split by the first load" {
  expect shortest_crossing([
    Condition { victim: :pea, neighbor: :crouton },
    Condition { victim: :dumpling, neighbor: :carrot },
    Condition { victim: :noodle, neighbor: :leek },
  ]) is none
}

// The pea takes one of the two places on every trip over, so the other five go one at a time.
test "a pea that can't be left with anybody has to ride back and forth" {
  others = Passenger.all.filter(each => each != :pea)
  conditions = others.map(neighbor => Condition { victim: :pea, neighbor })
  loads = shortest_crossing(conditions) else panic("there's a crossing")
  expect loads.size == 9 and soup.is_crossing(conditions, loads)
}
