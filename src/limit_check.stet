// A quick test of whether some conditions suit a turn limit. It takes every route at once, and
// finds none to show, so it only guides the drawing of a puzzle. `Puzzle.of` has the last word.
import ./soup { Condition, Group, Passenger, group_count, spoon_capacity }

// A set of groups. Each has the bit whose number is its own `bits`.
type Groups = u64

const all_groups: Groups = ~u64(0)
const just_nobody: Groups = 1

// For each passenger, the groups that they're in.
const groups_with: List<Groups> = Passenger.all.map(passenger => {
  var groups: Groups = 0
  for bits in 0..group_count {
    if (Group { bits: u8(bits) }).has(passenger) { groups |= u64(1) << bits }
  }

  groups
})

// Whether some crossing of at most `max_trips` keeps all the conditions, and each of them rules out
// another that keeps the rest.
pub fn suits(conditions: [Condition], max_trips: Int) -> Bool {
  var forbidden: Groups = 0, forbidden_twice: Groups = 0
  for condition in conditions {
    forbidden_twice |= forbidden & forbidden_by(condition)
    forbidden |= forbidden_by(condition)
  }

  can_cross(~forbidden, all_groups, max_trips) and conditions.all(condition => {
    by_this_alone = forbidden_by(condition) & ~forbidden_twice
    can_cross(~forbidden | by_this_alone, by_this_alone, max_trips)
  })
}

fn forbidden_by(condition: Condition) -> Groups {
  protected: Groups = if condition.protector is some(it) { groups_with[Int(it)] } else { 0 }
  groups_with[Int(condition.victim)] & groups_with[Int(condition.neighbor)] & ~protected
}

// Whether a crossing can leave only `allowed` groups behind, and at some point one that's `wanted`.
fn can_cross(allowed: Groups, wanted: Groups, max_trips: Int) -> Bool {
  var by_any_route = just_nobody, by_way_of_wanted: Groups = 0
  for trip in 1..=max_trips {
    by_any_route = left_next(by_any_route) & allowed
    by_way_of_wanted = (left_next(by_way_of_wanted) & allowed) | (by_any_route & wanted)

    // A trip over that leaves nobody behind ends the game.
    if trip % 2 == 1 {
      if by_way_of_wanted & just_nobody != 0 { return true }
      by_any_route &= ~just_nobody
    }
  }

  false
}

// The groups that a trip can leave behind, if the trip before it left one of these.
fn left_next(left: Groups) -> Groups {
  var staying = left.reverse_bits()  // This turns each group into everybody else.
  for _ in 0..spoon_capacity {
    before = staying
    for passenger in Passenger.all { staying |= after_boarding(before, passenger) }
  }

  staying
}

// Takes the passenger out of each of these groups that has them. That lowers a group's `bits` by
// the value of the passenger's bit, and so moves the group down the set by as many places.
fn after_boarding(groups: Groups, passenger: Passenger) -> Groups {
  passenger_bit = 1 << Int(passenger)
  (groups & groups_with[Int(passenger)]) >> passenger_bit
}
