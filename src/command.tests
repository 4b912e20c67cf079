test "case and spacing don't matter" {
  expect parse("  JOIN  Miso\tAnn-2 ") == :join("miso", "ann-2")
}

test "a name is a short word that can't disturb a terminal" {
  longest = "a".repeat(20)
  expect parse("join {longest} {longest}") == :join(longest, longest)

  bad = each("", "ann lee", "ann:", "a\x1b[2J", "zoë", "a".repeat(21))
  expect parse("join miso {bad}") fails :bad_name
  expect parse("join {bad} ann") fails :bad_name
}

test "back takes any two words, in either case" {
  expect parse("BACK Miso 0A1B2C3D4E5F") == :back("miso", "0a1b2c3d4e5f")
  expect parse("back zoë ?") == :back("zoë", "?")
  expect parse(each("back", "back miso", "back miso 0a1b2c 3d4e5f")) fails :bad_back
}

test "start takes a number from 1 to 60, with any leading zeros" {
  expect parse(each("start", " START ")) == :play(:start(none))
  turns = each(1..=60)
  expect parse("start {"0".repeat(each(0, 1, 240))}{turns}") == :play(:start(turns))
}

// The last two are 30 more than a power of two.
test "nothing else may follow start" {
  rest = each(
    "0",
    "00",
    "61",
    "3 0",
    "3,0",
    "3_0",
    "0x1e",
    "3e1",
    "30x",
    "٣٠",
    "286",
    "18446744073709551646",
  )
  expect parse("start {rest}") fails :bad_start
}

test "anything else isn't a command" {
  expect parse(each("", "dance", "leave now")) fails :unknown_command
}

test "every spelling of an answer means what it says" {
  yes = each("y", "Y", "yes", "yeS", "yEs", "yES", "Yes", "YeS", "YEs", "YES", " y ", "yes,")
  expect parse(yes) == :play(:answer(true))
  no = each("n", "N", "no", "nO", "No", "NO", " n ", "no,")
  expect parse(no) == :play(:answer(false))
}

test "nothing else is taken for an answer" {
  expect parse(each("ye", "nope", "nobody", "yes no", "no yes", "y n")) fails :unknown_command
}

test "a load names its passengers, in full or by their first letters" {
  expected = Command.play(:propose(Group.of([:pea, :crouton])))
  expect parse(each("load pea crouton", "load Crouton, pea", "load p cr")) == expected
  expect parse("load nobody") == :play(:propose(soup.nobody))
  expect parse("load {each("", "pea pea", "peanut", "pea nobody")}") fails :bad_load
}

test "the first word that fits two names is reported, whatever else is wrong with the load" {
  expect parse(each("load c", "load peanut C", "load n, c, c")) fails :ambiguous("c", _)
  expect parse("load NO,") fails :ambiguous("no", _)
}
