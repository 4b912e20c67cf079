// A plain version of one bowl, written from README.md and NOTES.md. It says exactly what each
// player should be sent. It learns the conditions from the hands that they're shown, and shares no
// code with the server.
import ./model { Rule, Scene }

// To come back is to open a new connection, and type back with the last key that one was shown.
pub type Move =
  | join
  | leave
  | quit
  | hang_up
  | come_back
  | start(turns: Int?)
  | look
  | load(List<Text>)
  | answer(Bool)

// What each player is sent for one move, by name. Those who are sent nothing are left out.
pub type Mail = Map<Text, Text>

pub data Crossing {
  crew: List<Text>,  // who was dealt each hand
  hands: List<List<Rule>>,
  keys: List<Text>,
  shortest: List<List<Text>>,
  limit: Int,
  has_left: List<Bool>,
  scene: Scene = Scene {},
  captain: Int = 0,
  turns: Int = 0,
  trips: Int = 0,
  left_safely: List<List<Text>> = [],
  refused: List<List<Text>> = [],
  load: List<Text>? = none,
  answers: Map<Int, Bool> = Map(),
  returns: List<(Text, Duration)> = [],  // who came back, and when
}

// The last player's departure, which is played out if somebody else comes back in time.
pub data Pause { name: Text, is_cut_off: Bool, since: Duration }

pub data Referee {
  bowl: Text,
  names: List<Text> = [],  // those who are connected
  roll: List<Text> = [],   // those, and the ones whose seats are being kept
  crossing: Crossing? = none,
  pause: Pause? = none,
  now: Duration = 0s,
}

const hint = "When everybody is here, type start.\n"

// The key at the end of the first line that offers one.
pub fn key_in(text: Str) -> Text? {
  line = try text.lines().first_where(line => line.starts_with("If you're cut off"))
  line.cut_last(' ').1
}

pub fn load_command(load: [Text]) -> Text {
  if load.is_empty() { "load nobody" } else { "load {load.join(" ")}" }
}

// `sent` is read only for what's up to the server: the hands, the keys, and which shortest crossing
// it prints.
pub fn Referee.expected(edit self, name: Str, move: Move, sent: Mail) -> Mail {
  if @pause is some(pause) and @now - pause.since >= 10m {
    @pause = none
    @end_crossing()
  }

  var mail = Mail()
  if @refusal(name, move) is some(reason) {
    if move is not :hang_up | :quit { mail[name] = "Sorry: {reason}.\n" }
    return mail
  }

  match move {
    :join => {
      @names.push(name)
      @roll.push(name)
      @announce(edit mail, "{name} sits down. {@roll_call()}")
      mail[name] += @view(name)
    }
    :leave | :quit | :hang_up => @leave(edit mail, name, move is :hang_up, sent)
    :come_back => @come_back(edit mail, name, sent)
    :start(turns) => @start(edit mail, name, turns, sent)
    :look => mail[name] = @roll_call() + @view(name)
    :load(load) => {
      edit crossing = @crossing else panic("it wasn't refused")
      crossing.load = load
      crossing.answers = Map.of_pairs([(crossing.captain, true)])
      proposal = crossing.proposal()
      @announce(edit mail, "\n{name} proposes a load.\n{proposal}")
      if not @try_to_end_turn(edit mail, sent) { @prompt_all(edit mail) }
    }
    :answer(is_yes) => {
      edit crossing = @crossing else panic("it wasn't refused")
      crossing.answers.put(crossing.seat_of(name) else panic("it wasn't refused"), is_yes)
      mail[name] = "Your answer is in.\n"
      _ = @try_to_end_turn(edit mail, sent)
    }
  }

  if move is :hang_up | :quit { _ = mail.swap_remove(name) }
  mail
}

fn Referee.refusal(self, name: Str, move: Move) -> Text? {
  if move is :start(some(turns)) and not 1 <= turns <= 60 {
    return "type start, or start TURNS with a number from 7 to 60"
  }

  if move is :join {
    if @pause is not none {
      return "that bowl is being kept for its crew. If you're one of them, type back BOWL KEY"
    }

    if @names.has(name) { return "you're already at a bowl" }
    if @roll.has(name) {
      return "that seat is being kept. If it's yours, type back BOWL KEY"
    }

    return if @roll.size == 5 { "that bowl is full" } else { none }
  }

  if move is :come_back {
    if @pause?.name == name and @pause?.is_cut_off == false { return "no seat there has that key" }
    if @crossing?.seat_of(name) is none and not @is_away(name) {
      return "no seat there has that key"
    }

    recent = @crossing?.returns.count(((who, time)) => who == name and @now - time < 1m)
    return if recent == 5 { "you've come back too often. Try again in a minute" } else { none }
  }

  if not @names.has(name) { return "sit down first, with join BOWL NAME" }
  if move is :leave | :quit | :hang_up | :look { return none }
  if move is :start(turns) {
    if @crossing is not none { return "a crossing is already under way" }
    if @names.size == 1 { return "wait for a friend to join this bowl" }
    is_too_few = turns is some(count) and count < 7
    return if is_too_few { "no puzzle can be solved in fewer than 7 turns" } else { none }
  }

  crossing = @crossing else return "no crossing is under way"
  seat = crossing.seat_of(name) else return "you're watching until the next crossing"
  :load(load) = move
    else return if crossing.awaited().has(seat) {
      none
    } else {
      "nobody is waiting for an answer from you"
    }

  if crossing.load is not none { return "a load is still waiting for its answers" }
  if seat != crossing.captain { return "you aren't the captain this turn" }
  if load.size > 2 { return "the spoon holds only two" }
  if load.all(each => crossing.scene.left_by([]).has(each)) { return none }
  "passengers can board only from the rim where the spoon is"
}

fn Referee.start(edit self, edit mail: Mail, starter: Str, turns: Int?, sent: Mail) {
  hands = @names.map(name => model.rules_in(sent.get(name) else panic("everybody is shown a hand")))
  expect hands.all(hand => hand.size == if hands.size == 2 { 3 } else { 2 })
  shortest = model.solve(hands.flat_map(hand => hand)) else panic("every puzzle can be solved")
  limit = turns else (shortest.size + 5 * hands.size)
  expect shortest.size <= limit
  keys = @names.map(name => key_in(sent[name]) else panic("everybody is shown a key"))
  expect Set.of(keys).size == keys.size
  expect keys.all(key => key.size == 12 and key.bytes.all(byte => byte is 'a'..='z' | '0'..='9'))
  @crossing = Crossing {
    crew: @names,
    hands,
    keys,
    shortest,
    limit,
    has_left: @names.map(_ => false),
  }

  @announce(
    edit mail,
    "\n{starter} starts a crossing. Get everybody to the far rim before the soup is cold.\n",
  )
  for name in @names { mail[name] += @view(name) }
}

fn Referee.come_back(edit self, edit mail: Mail, name: Str, sent: Mail) {
  edit crossing = @crossing else panic("it wasn't refused")
  crossing.returns.push((name, @now))
  crossing.has_left[crossing.crew.find(name) else panic("it wasn't refused")] = false
  pause = @pause.take()
  @names = @roll.filter(each => each == name or @names.has(each) or pause?.name == each)
  @announce(edit mail, "{name} is back.\n")
  mail[name] += @roll_call() + @view(name)
  if pause is some(last) and last.name != name {
    @leave(edit mail, last.name, last.is_cut_off, sent)
    _ = mail.swap_remove(last.name)
  }
}

fn Referee.leave(edit self, edit mail: Mail, name: Str, is_cut_off: Bool, sent: Mail) {
  is_kept = is_cut_off and @crossing?.seat_of(name) is not none
  if @names.size == 1 and (is_kept or @roll.size > 1) {
    @announce(edit mail, "{name} leaves the bowl.\n")
    @names = []
    @pause = Pause { name, is_cut_off, since: @now }
    return
  }

  if is_kept {
    @announce(edit mail, "{name} is cut off.\n")
  } else {
    @announce(edit mail, "{name} leaves the bowl.\n")
    @roll.retain(each => each != name)
  }

  @names.retain(each => each != name)
  edit crossing = @crossing else return
  seat = crossing.seat_of(name) else return
  crossing.has_left[seat] = true
  if not crossing.has_left.has(false) {
    @end_crossing()
    return @announce(edit mail, "The crew has gone. {hint}")
  }

  was_to_propose = crossing.load is none and seat == crossing.captain
  if was_to_propose { crossing.pass_captaincy() }
  @announce(edit mail, "Their conditions still hold, and the cook will answer for them.\n")
  if was_to_propose { @prompt_all(edit mail) } else { _ = @try_to_end_turn(edit mail, sent) }
}

fn Referee.try_to_end_turn(edit self, edit mail: Mail, sent: Mail) -> Bool {
  var crossing = @crossing else return false
  load = copy crossing.load else return false
  left = crossing.scene.left_by(load)
  broken = crossing.hands.map(hand => hand.filter(rule => rule.is_broken_by(left)))
  for seat in crossing.seats() {
    if crossing.has_left[seat] and not crossing.answers.has(seat) {
      crossing.answers[seat] = broken[seat].is_empty()  // The cook answers at once.
    }
  }

  if not crossing.awaited().is_empty() {
    @crossing = crossing
    return false
  }

  is_agreed = crossing.seats().all(seat => crossing.answers[seat])
  crossing.turns += 1
  if is_agreed and broken.all(rules => rules.is_empty()) {
    @announce(edit mail, "Everybody said yes. The spoon sails with {phrase(load)} aboard.\n")
    crossing.scene = crossing.scene.after(load)
    crossing.trips += 1
    crossing.left_safely.push_unique(left)
  } else if is_agreed {
    @announce(
      edit mail,
      "Everybody said yes, but that load breaks a condition! It spills, and doesn't sail.\n",
    )
    for seat, rules in broken {
      if crossing.has_left[seat] or rules.is_empty() { continue }
      mail[crossing.crew[seat]] += "Just between us, you overlooked this:\n{rules.map(rule_line).join("")}"
    }

    crossing.refused.push_unique(left)
    if crossing.turns < crossing.limit { crossing.turns += 1 }
  } else {
    @announce(edit mail, "Somebody said no. The spoon stays where it is.\n")
    crossing.refused.push_unique(left)
  }

  crossing.load = none
  crossing.pass_captaincy()
  if crossing.scene.near.is_empty() or crossing.turns == crossing.limit {
    @announce(edit mail, crossing.ending(sent.get(@names[0]) else panic("everybody is told")))
    @end_crossing()
  } else {
    @announce(edit mail, crossing.board())
    @crossing = crossing
    @prompt_all(edit mail)
  }

  true
}

fn Referee.end_crossing(edit self) {
  @crossing = none
  @roll = @names
}

pub fn Referee.is_away(self, name: Str) -> Bool { @roll.has(name) and not @names.has(name) }

fn Referee.announce(self, edit mail: Mail, text: Str) {
  for name in @names { mail.get_or_insert(name, "").add(text) }
}

fn Referee.prompt_all(self, edit mail: Mail) {
  crossing = @crossing else panic("a crossing is under way")
  for name in @names {
    if crossing.movers().has(name) { mail[name] += crossing.hand(name) }
    mail[name] += crossing.prompt(name)
  }
}

fn Referee.roll_call(self) -> Text {
  "At this bowl: {@roll.map(name => if @is_away(name) { "{name} (away)" } else { name }).join(", ")}.\n"
}

fn Referee.view(self, name: Str) -> Text {
  crossing = @crossing else return hint
  var text = crossing.board()
  if crossing.trips > 0 { text += "Loads that sailed left behind:\n" }
  for left in crossing.left_safely { text += "  {column(left)}\n" }
  if not crossing.refused.is_empty() { text += "Refused loads would have left behind:\n" }
  for left in crossing.refused { text += "  {column(left)}\n" }
  text += crossing.proposal() + crossing.hand(name)
  if crossing.seat_of(name) is some(seat) {
    text += "If you're cut off, connect again and type: back {@bowl} {crossing.keys[seat]}\n"
  }

  text + crossing.prompt(name)
}

fn Crossing.seats(self) -> List<Int> { List.filled_by(@crew.size, seat => seat) }

pub fn Crossing.seat_of(self, name: Str) -> Int? {
  @seats().first_where(seat => @crew[seat] == name and not @has_left[seat])
}

fn Crossing.awaited(self) -> List<Int> {
  @seats().filter(seat => @load is not none and not @has_left[seat] and not @answers.has(seat))
}

// The names of those whose move it is.
pub fn Crossing.movers(self) -> List<Text> {
  if @load is none { [@crew[@captain]] } else { @awaited().map(seat => @crew[seat]) }
}

fn Crossing.pass_captaincy(edit self) {
  loop {
    @captain = (@captain + 1) % @crew.size
    if not @has_left[@captain] { return }
  }
}

fn Crossing.board(self) -> Text {
  warmth: List<Str> = ["piping hot", "hot", "warm", "lukewarm", "nearly cold"]
  (near, far) = if @scene.is_spoon_near { (`\_/--`, "     ") } else { ("     ", `\_/--`) }
  "\nTurn {@turns + 1} of {@limit}. The soup is {warmth[5 * @turns / @limit]}.\n"
    + "  near {near}  {column(@scene.near)}\n  far  {far}  {column(@scene.far)}\n"
}

fn Crossing.proposal(self) -> Text {
  load = @load else return ""
  "The spoon would carry {phrase(load)} to the {if @scene.is_spoon_near { "far" } else { "near" }} rim.\n"
    + "That would leave {phrase(@scene.left_by(load))} behind.\n"
}

fn Crossing.hand(self, name: Str) -> Text {
  seat = @seat_of(name) else return "You're watching until the next crossing.\n"
  "Your secret conditions:\n{@hands[seat].map(rule_line).join("")}"
}

fn Crossing.prompt(self, name: Str) -> Text {
  match (@load is none, @movers().has(name)) {
    (true, true) => "You're the captain. Type load and one or two passengers, or load nobody.\n"
    (true, false) => "The captain is {@crew[@captain]}.\n"
    (false, true) => "May it sail? Type yes or no.\n"
    (false, false) => "Waiting for {@movers().join(", ")}.\n"
  }
}

fn Crossing.ending(self, sent: Str) -> Text {
  extra = @trips - @shortest.size
  var text = if @scene.near.is_empty() {
    comparison = if extra == 0 {
      "and none is shorter"
    } else {
      "which is {extra} more than it needed"
    }

    "\nEverybody is across, on turn {@turns} of {@limit}!\nYour crossing took {@trips} trips, {comparison}.\n"
  } else {
    "\nThe soup has gone cold, after {@turns} turns and {@trips.with_noun("trip", "trips")}.\n"
  }

  text += "The shortest crossing takes {@shortest.size} trips:\n"
  rules = @hands.flat_map(hand => hand)
  var scene = Scene {}
  for trip in 1..=@shortest.size {
    line = sent.lines().first_where(line => line.starts_with("  {trip}. "))
      else panic("a trip is missing")
    load = model.everyone.filter(each => line.contains(each))
    expect scene.loads().any(each => each.sorted() == load)
    expect not rules.any(rule => rule.is_broken_by(scene.left_by(load)))
    text += "  {trip}. {if scene.is_spoon_near { "over" } else { "back" }} with {phrase(load)}\n"
    scene = scene.after(load)
  }

  expect scene.near.is_empty()
  "{text}The conditions were:\n{rules.map(rule_line).sorted().join("")}\nTo play again, type start.\n"
}

// The passengers, in the order that they're listed.
const mishaps: Map<Text, Text> = Map.of_pairs([
  ("pea", "gets squashed"),
  ("crouton", "goes soggy"),
  ("dumpling", "falls apart"),
  ("carrot", "turns to mush"),
  ("noodle", "gets in a knot"),
  ("leek", "wilts"),
])

fn rule_line(rule: Rule) -> Text {
  unless = if rule.protector is some(it) { " unless the {it} is present" } else { "" }
  "  The {rule.victim} {mishaps[rule.victim]} beside the {rule.neighbor}{unless}.\n"
}

fn column(group: [Text]) -> Text {
  if group.is_empty() {
    "(nobody)"
  } else {
    mishaps.keys().filter(each => group.has(each)).join(" ")
  }
}

fn phrase(group: [Text]) -> Text {
  var names = mishaps.keys().filter(each => group.has(each))
  last = names.pop() else return "nobody"
  if names.is_empty() { "the {last}" } else { "the {names.join(", the ")} and the {last}" }
}
