// The rules of a crossing: who is where, what the spoon can carry, and who can't be left together.

pub const spoon_capacity = 2

pub table Passenger | mishap: Str {
  pea               | "gets squashed"
  crouton           | "goes soggy"
  dumpling          | "falls apart"
  carrot            | "turns to mush"
  noodle            | "gets in a knot"
  leek              | "wilts"
}

// There's one group for each subset of the passengers.
pub const group_count = 64

pub type GroupBits = u8 where it < group_count

// A set of passengers, with a bit for each.
pub data Group { bits: GroupBits }

pub const nobody = Group { bits: 0 }
pub const everybody = Group { bits: 0b11_1111 }

pub fn Group.of(passengers: [Passenger]) -> Group {
  var bits: u8 = 0
  for passenger in passengers { bits |= u8(1) << Int(passenger) }
  Group { bits }
}

pub fn Group.has(self, passenger: Passenger) -> Bool { (@bits >> Int(passenger)) & 1 == 1 }

pub fn Group.members(self) -> List<Passenger> { Passenger.all.filter(each => @has(each)) }

pub fn Group.size(self) -> Int { @bits.count_ones() }

pub fn Group.without(self, other: Group) -> Group {
  claim every each: Passenger { result.has(each) == (@has(each) and not other.has(each)) }

  Group { bits: @bits & ~other.bits }
}

// The victim can't be left with the neighbor, unless the protector is left there too.
pub data Condition { victim: Passenger, neighbor: Passenger, protector: Passenger? = none }

pub fn Condition.forbids(self, left: Group) -> Bool {
  is_protected = @protector is some(protector) and left.has(protector)
  left.has(@victim) and left.has(@neighbor) and not is_protected
}

pub fn is_safe(conditions: [Condition], left: Group) -> Bool {
  not conditions.any(condition => condition.forbids(left))
}

pub type Rim = near | far

pub fn Rim.opposite(self) -> Rim {
  if self is :near { :far } else { :near }
}

// Where everything is between trips. All who aren't `left` on the other rim are beside the spoon.
pub data Position { spoon: Rim, left: Group }

pub const start = Position { spoon: :near, left: nobody }
pub const goal = Position { spoon: :far, left: nobody }

pub fn Position.on(self, rim: Rim) -> Group {
  if rim == @spoon { everybody.without(@left) } else { @left }
}

// The spoon may cross empty.
pub fn Position.can_load(self, load: Group) -> Bool {
  load.bits & @left.bits == 0 and load.size() <= spoon_capacity
}

// Where this load would leave everything, whether or not that's safe.
pub fn Position.after(self, load: Group) -> Position {
  Position { spoon: @spoon.opposite(), left: @on(@spoon).without(load) }
}

// Returns where a trip ends, or none if it isn't legal.
pub fn trip(conditions: [Condition], from: Position, load: Group) -> Position? {
  next = from.after(load)
  if from.can_load(load) and is_safe(conditions, next.left) { next } else { none }
}

// Says what `trip` means, a passenger at a time, so that nothing rests on the tricks with bits.
pub proof fn trip_follows_the_rules(conditions: [Condition], from: Position, load: Group) {
  // A trip is legal exactly if the load is small, is beside the spoon and leaves nobody to suffer.
  claim (trip(conditions, from, load) is not none)
    == (headcount(load) <= 2
      and every each: Passenger {
        if load.has(each) { rim_of(from, each) == from.spoon }
      }
      and every condition in conditions { not is_broken(condition, from, load) })

  // The spoon and its load change rims, and nobody else does.
  claim if trip(conditions, from, load) is some(next) {
    next.spoon != from.spoon
      and every each: Passenger { (rim_of(next, each) != rim_of(from, each)) == load.has(each) }
  }

  claim every each: Passenger { rim_of(start, each) == :near and rim_of(goal, each) == :far }

  judges_who_stays_behind(conditions, from, load)
}

// Legal or not, a load is judged by the passengers that it would leave behind.
pub proof fn judges_who_stays_behind(conditions: [Condition], from: Position, load: Group) {
  claim every each: Passenger {
    from.after(load).left.has(each) == stays_behind(each, from, load)
  }

  claim every condition in conditions {
    condition.forbids(from.after(load).left) == is_broken(condition, from, load)
  }

  claim is_safe(conditions, from.after(load).left)
    == every condition in conditions { not is_broken(condition, from, load) }
}

spec fn headcount(group: Group) -> Int {
  [Passenger.pea, :crouton, :dumpling, :carrot, :noodle, :leek].count(each => group.has(each))
}

spec fn rim_of(position: Position, passenger: Passenger) -> Rim {
  if position.left.has(passenger) == (position.spoon is :near) { :far } else { :near }
}

spec fn stays_behind(passenger: Passenger, from: Position, load: Group) -> Bool {
  rim_of(from, passenger) == from.spoon and not load.has(passenger)
}

pub spec fn is_broken(condition: Condition, from: Position, load: Group) -> Bool {
  stays_behind(condition.victim, from, load)
    and stays_behind(condition.neighbor, from, load)
    and not (condition.protector is some(protector) and stays_behind(protector, from, load))
}

// Where these loads lead from the start, or none if any of their trips isn't legal.
pub spec fn reached_by(conditions: [Condition], loads: [Group]) -> Position? {
  last = loads.last() else return start
  from = reached_by(conditions, loads[..loads.size - 1]) else return none
  trip(conditions, from, last)
}

// Whether these loads take everybody to the far rim, by legal trips.
pub fn is_crossing(conditions: [Condition], loads: [Group]) -> Bool {
  claim result == (reached_by(conditions, loads) == goal)

  var position: Position? = start
  for at, load in loads {
    invariant position == reached_by(conditions, loads[..at])

    if position is some(from) { position = trip(conditions, from, load) }
  }

  position == goal
}

// A game ends as soon as everybody is across, so a crew can't play a crossing that lands, sets off
// again and comes back.
pub spec fn ends_on_landing(conditions: [Condition], loads: [Group]) -> Bool {
  reached_by(conditions, loads) == goal
    and every trips in 0..loads.size { reached_by(conditions, loads[..trips]) != goal }
}

pub fn is_playable(conditions: [Condition], loads: [Group]) -> Bool {
  claim result == ends_on_landing(conditions, loads)

  for trips in 0..loads.size {
    if is_crossing(conditions, loads[..trips]) { return false }
  }

  is_crossing(conditions, loads)
}
