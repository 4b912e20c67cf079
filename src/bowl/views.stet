// Who is shown what. The sentences themselves are in words.stet.
part of bowl

// The reply to look, which is also what a player is shown when they come back.
fn look(bowl_name: Name, players: [Player], current: Game?, player: Player) -> Text {
  roll_call(players, current) + view(bowl_name, players, current, player)
}

fn roll_call(players: [Player], current: Game?) -> Text {
  listed = players.map(player => {
    is_away = current is some(game) and player.seat is some(seat) and game.absent.has(seat)
    words.listed_name(player.name, is_away)
  })

  words.roll_call(listed)
}

// The game as one player may see it.
fn view(bowl_name: Name, players: [Player], current: Game?, player: Player) -> Text {
  game = current else return words.how_to_start
  var text = words.board(game) + words.history(game)
  if game.ballot is some(ballot) { text.add(words.proposal(game.position, ballot.load)) }
  text.add(secrets(game, player))
  if player.key is some(key) { text.add(words.way_back(bowl_name, key.word())) }
  text + prompt(players, game, player)
}

fn secrets(game: Game, player: Player) -> Text {
  seat = player.seat else return words.watching
  words.hand(game.puzzle.hand(seat))
}

// Players who have to decide something are reminded of their hands.
fn prompt_everyone(players: [Player], game: Game) -> List<Message> {
  to_each(players, player => {
    reminder = if has_move(game, player) { secrets(game, player) } else { "" }
    reminder + prompt(players, game, player)
  })
}

// Tells one player whose move it is.
fn prompt(players: [Player], game: Game, player: Player) -> Text {
  match (game.ballot, has_move(game, player)) {
    (none, true) => words.ask_for_load
    (none, false) => words.captain_is(name_in(players, game.captain))
    (some(_), true) => words.ask_for_answer
    (some(ballot), false) =>
      words.waiting_for(ballot.waiting_for.map(seat => name_in(players, seat)))
  }
}

fn name_in(players: [Player], seat: Seat) -> Str {
  (players.first_where(player => player.seat == seat) else panic("the seat's player is here")).name
}

fn report_for(game: Game, report: Report, player: Player) -> Text {
  if report.verdict is :spilled and player.seat is some(seat) {
    return words.report(report) + words.overlooked(game.puzzle.hand(seat), report.left)
  }

  words.report(report)
}

fn to_everyone(players: [Player], text: Str) -> List<Message> { to_each(players, _ => text) }

// Those who are away are sent nothing.
fn to_each(players: [Player], text_for: fn(Player) -> Text) -> List<Message> {
  players.filter_map(player => Message { to: try player.id, text: text_for(player) })
}
