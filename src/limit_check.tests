import random
import ./model { Rule }

fn draw(edit rng: random.Rng) -> (Condition, Rule) {
  cast = rng.sample(Passenger.all, if rng.chance(0.8) { 3 } else { 2 })
  names: List<Text> = cast.map(each => "{each.name}")
  (
    Condition { victim: cast[0], neighbor: cast[1], protector: cast.get(2) },
    Rule { victim: names[0], neighbor: names[1], protector: names.get(2) },
  )
}

// The fewest trips that these rules suit, if there's any such number.
fn trips_needed(rules: [Rule]) -> Int? {
  var trips = (try model.solve(rules)).size
  for at, rule in rules {
    trips = max(trips, (try model.solve(rules[..at] + rules[at + 1..], rule)).size)
  }

  trips
}

test "conditions suit just the limits that a plain search says they do" {
  var rng = random.new(each(0..20)), conditions = List<Condition>(), rules = List<Rule>()
  for _ in 0..12 {
    (condition, rule) = draw(edit rng)
    needed = trips_needed(rules + [rule])
    for limit in 1..=60 {
      expect suits(conditions + [condition], limit) == (needed is some(trips) and trips <= limit)
    }

    if needed is not none {
      conditions.push(condition)
      rules.push(rule)
    }
  }
}
