const soggy = Condition { victim: :crouton, neighbor: :dumpling, protector: :carrot }

test "the groups are the subsets of the passengers" {
  expect group_count == 1 << Passenger.all.size
  expect Group.of(Passenger.all) == everybody
  expect Group.of([:leek, :pea, :leek]).members() == [:pea, :leek]
}

test "the crouton goes soggy beside the dumpling unless the carrot is present" {
  expect soggy.forbids(Group.of([:crouton, :dumpling, :pea]))
  expect not soggy.forbids(Group.of([:crouton, :dumpling, :carrot]))
  expect not soggy.forbids(Group.of([:crouton, :pea]))

  expect trip([soggy], start, Group.of([:carrot])) is none
  next = trip([soggy], start, Group.of([:crouton, :dumpling])) else panic("the spoon is safe")
  expect next.on(:far).members() == [:crouton, :dumpling]
  expect next.on(:near).members() == [:pea, :carrot, :noodle, :leek]
  expect trip([soggy], next, nobody) is none
}

test "the spoon takes up to two, from its own rim" {
  expect start.can_load(nobody) and start.can_load(Group.of([:pea, :leek]))
  expect not start.can_load(Group.of([:pea, :leek, :carrot]))
  expect not start.after(Group.of([:pea])).can_load(Group.of([:leek]))
}

test "a crossing has to be legal all the way, and bring everybody over" {
  loads = [
    Group.of([:crouton, :dumpling]),
    nobody,
    Group.of([:pea, :carrot]),
    nobody,
    Group.of([:noodle, :leek]),
  ]
  expect is_crossing([], loads)
  expect not is_crossing([soggy], loads)
  expect not is_crossing([], loads[..each(0..5)])
}

test "a crossing can't be played if it lands, goes back to break a condition, and lands again" {
  pair = Group.of([:crouton, :dumpling])
  others = [Group.of([:pea, :carrot]), Group.of([:noodle, :leek])]
  loads: List<Group> = [pair, nobody, others[0], nobody, others[1]]
  encore = loads + List.filled(2, Group.of([:carrot]))
  expect is_playable([], loads) and not is_playable([soggy], loads)
  expect is_crossing([], encore) and not is_playable([], encore)
}
