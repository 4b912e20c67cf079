// The players who sit around one bowl, and who is told what.
part proofs/secrecy

import random
import rate_limit { Window, WindowLimit }
import ./command { Action, Name, RequestedTurns }
import ./game { Game, Report, Seat }
import ./puzzle { PlayerCount, TurnLimit, max_players }
import ./seat_key { SeatKey }
import ./soup { Group }
import ./words

// Everybody is told of each arrival, and a player who falls behind in reading is cut off. So
// without a limit, a stranger could unseat them by coming and going.
const arrival_limit = WindowLimit { n: 30, per: 1m }
const return_limit = WindowLimit { n: 5, per: 1m }  // for each seat, and for the same reason

pub const max_silence = 30m  // Players stop to think, and wait for their friends.
pub const max_move_time = 30m
const max_pause = 10m

// Stands for one connection, and is never used again.
pub data ClientId { number: Int }

// Some whole lines for one client.
pub data Message { to: ClientId, text: Text }

pub type Refusal =
  | name_taken
  | seat_kept
  | bowl_kept
  | bowl_full
  | bowl_busy
  | wrong_key
  | back_too_often
  | too_few_players
  | too_few_turns
  | game_under_way
  | no_game
  | watching

// A player goes for good by typing leave or quit, and is cut off by anything else. But somebody
// with no seat has nothing to come back to, so the bowl takes any departure of theirs to be for
// good.
pub type Departure = for_good | cut_off

// `replaced` is the connection that the seat had until now, if it had one.
pub data Return { messages: List<Message>, replaced: ClientId? }

// Seats and keys are given out as a game starts. A player who comes later has neither, and watches.
// So nobody can get a hand by taking the name of a player who left.
data Player {
  id: ClientId?,  // none while their seat is being kept
  name: Name,
  seat: Seat? = none,
  key: SeatKey? = none,
  returns: Window = Window.new(),
}

// The last connection has gone. The game learns of that only when somebody comes back, so that they
// find it as if they had come just before. `place` is that connection's, among the players.
data Pause { place: Int, departure: Departure, ends: MonotonicTime }

// What a bowl is waiting for. Each move that falls due is a different stage from the one before.
type Stage = no_game | paused | proposal(turn: Int, captain: Seat) | answers(turn: Int)

pub type Bowl {
  name: Name,
  players: List<Player> = [],
  game: Game? = none,  // only while one is under way
  pause: Pause? = none,
  arrivals: Window = Window.new(),

  // Only `keep_time` sets these. The first is when the game began to wait for this proposal or
  // these answers, or resumed if that's later.
  wait_began: MonotonicTime = MonotonicTime.distant_past(),
  last_game_ended: MonotonicTime = MonotonicTime.distant_past(),
}
  // A kept seat has its place and its name like any other.
  claim @players.size <= max_players and are_distinct(@players)

  // A game always waits for somebody. Unless it's paused, that's only for players who are here.
  claim if @game is some(game) { are_seated(@players, game) and awaits_a_move(game) }
  claim if @pause is some(pause) {
    @game is not none
      and is_on_the_way_out(@players, @game, pause.place, pause.departure)
      and @players[pause.place].seat is not none
      and every player in @players { player.id is none }
  } else {
    every player in @players { is_in_order(player, @game) }
  }

spec fn are_distinct(players: [Player]) -> Bool {
  every at, player in players {
    every other in players[..at] {
      other.name != player.name and (other.id is none or other.id != player.id)
    }
  }
}

// No seat has two players, and one has none only if the cook is answering for it.
spec fn are_seated(players: [Player], game: Game) -> Bool {
  every seat in 0..game.puzzle.players {
    game.absent.has(seat) or any player in players { player.seat == seat }
  }
    and every at, player in players {
      if player.seat is some(seat) {
        0 <= seat < game.puzzle.players and every other in players[..at] { other.seat != seat }
      }
    }
}

// Only the crew of a game under way have keys, and only those whom the cook answers for have no
// connection.
spec fn is_in_order(player: Player, current: Game?) -> Bool {
  (player.key is none) == (player.seat is none)
    and (current is not none or player.seat is none)
    and (player.id is none) == is_absent(player, current)
}

// The game still counts on this player, who may have lost their connection. They have a key unless
// they're going for good.
spec fn is_on_the_way_out(
  players: [Player],
  current: Game?,
  place: Int,
  departure: Departure,
) -> Bool {
  0 <= place < players.size
    and not is_absent(players[place], current)
    and (players[place].key is none) == (departure is :for_good)
    and (players[place].key is none or (players[place].seat is not none and current is not none))
    and every at, player in players { at == place or is_in_order(player, current) }
}

spec fn is_absent(player: Player, current: Game?) -> Bool {
  current is some(game) and player.seat is some(seat) and game.absent.has(seat)
}

spec fn is_same_seat(a: Player, b: Player) -> Bool {
  a.name == b.name and a.seat == b.seat and a.key == b.key
}

spec fn keeps_connection(player: Player, after: [Player]) -> Bool {
  player.id is none or any same in after { same.id == player.id and same.name == player.name }
}

spec fn has_same_seats(a: [Player], b: [Player]) -> Bool {
  a.size == b.size and every at, player in a { is_same_seat(player, b[at]) }
}

spec fn awaits_a_move(game: Game) -> Bool {
  game.outcome() is none
    and if game.ballot is some(ballot) {
      not ballot.waiting_for.is_empty()
        and every seat in ballot.waiting_for { not game.absent.has(seat) }
    } else {
      not game.absent.has(game.captain)
    }
}

// Whether any of the crew but the mover is here and, if there's a vote, has yet to answer.
spec fn has_crew_to_move(game: Game, mover: Seat?) -> Bool {
  any seat in 0..game.puzzle.players {
    seat != mover
      and not game.absent.has(seat)
      and (game.ballot is none or game.is_waiting_for(seat))
  }
}

spec fn has_same_progress(before: Game, after: Game) -> Bool {
  identical(after.puzzle, before.puzzle)
    and after.sailed == before.sailed
    and after.turns_used == before.turns_used
    and after.ballot?.load == before.ballot?.load
}

spec fn keeps_limit(before: Game?, after: Game?) -> Bool {
  if before is some(earlier) and after is some(later) {
    later.puzzle.turn_limit == earlier.puzzle.turn_limit
  }
}

// A captain who has yet to propose, or somebody who has yet to answer.
spec fn is_awaited(game: Game?, seat: Seat?) -> Bool {
  game is some(open)
    and seat is some(own)
    and if open.ballot is some(ballot) { ballot.waiting_for.has(own) } else { own == open.captain }
}

// The game is waiting for the same proposal from the same captain, or for answers to the same load.
spec fn awaits_same_move(before: Game?, after: Game?) -> Bool {
  before is some(earlier)
    and after is some(later)
    and later.turns_used == earlier.turns_used
    and (later.ballot is none) == (earlier.ballot is none)
    and later.captain == earlier.captain
}

// Who is awaited. Whatever one seat does, the game goes on waiting for just the same others, and it
// doesn't pass to a new move while it's waiting for any of them.
spec fn waits_for_the_others(before: Game?, after: Game?, mover: Seat?) -> Bool {
  every seat: Seat {
    if seat != mover {
      is_awaited(before, seat) == (is_awaited(after, seat) and awaits_same_move(before, after))
    }
  }
}

spec data Timing { game: Game?, wait_began: MonotonicTime, last_game_ended: MonotonicTime }

spec fn Bowl.timing(self) -> Timing {
  Timing { game: @game, wait_began: @wait_began, last_game_ended: @last_game_ended }
}

// For how long. Whoever acts, and that includes the player who is awaited, only a new move gets new
// time.
spec fn times_each_move(before: Timing, after: Timing, now: MonotonicTime) -> Bool {
  if after.game is not none {
    after.wait_began
      == if awaits_same_move(before.game, after.game) { before.wait_began } else { now }
  }
}

// The end of a game gives everybody their quiet minutes in full, and nothing else at the bowl does.
spec fn times_the_ending(before: Timing, after: Timing, now: MonotonicTime) -> Bool {
  after.last_game_ended
    == if before.game is not none and after.game is none { now } else { before.last_game_ended }
}

pub fn Bowl.new(name: Name) -> Bowl { Bowl { name } }

pub fn Bowl.is_empty(self) -> Bool { @players.is_empty() }

pub fn Bowl.is_paused(self) -> Bool { @pause is not none }

pub fn Bowl.has_expired(self, now: MonotonicTime) -> Bool {
  @pause is some(pause) and now >= pause.ends
}

// When this player is to be dropped if they haven't moved. It's none unless the game waits for
// them.
pub fn Bowl.move_deadline(self, id: ClientId) -> MonotonicTime? {
  claim (result is not none) == is_awaited(@game, @player(id).seat)
  claim if result is some(time) { time == @wait_began + 30m }

  if not has_move(try @game, @player(id)) { return none }
  @wait_began + max_move_time
}

// When a player is to be dropped if they send nothing more. It's none during a game.
pub fn Bowl.silence_deadline(self, last_input: MonotonicTime) -> MonotonicTime? {
  claim (result is none) == (@game is not none)
  claim if result is some(time) { time == max(last_input, @last_game_ended) + 30m }

  if @game is not none { return none }
  max(last_input, @last_game_ended) + max_silence
}

fn Bowl.stage(self) -> Stage {
  game = @game else return :no_game
  if @is_paused() { return :paused }
  if game.ballot is none {
    :proposal(game.turns_used, game.captain)
  } else {
    :answers(game.turns_used)
  }
}

// Call this after anything that may have moved the game on, with the stage that it was at before.
fn Bowl.keep_time(edit self, before: Stage, now: MonotonicTime) {
  after = @stage()
  if after == before { return }
  match after {
    :proposal(_, _) | :answers(_) => @wait_began = now
    :no_game => @last_game_ended = now
    :paused => {}
  }
}

pub fn Bowl.join(edit self, id: ClientId, name: Name) -> List<Message> {
  require not @players.any(player => player.id == id)
  claim identical(@timing(), old @timing())

  // A newcomer gets no seat or key, and displaces nobody.
  claim identical(
    @players,
    if succeeds { old @players + [Player { id, name }] } else { old @players },
  )
  claim @pause == old @pause and if @is_paused() { fails }

  if @is_paused() { fail Refusal.bowl_kept }
  if @players.first_where(player => player.name == name) is some(namesake) {
    fail if namesake.id is none { Refusal.seat_kept } else { Refusal.name_taken }
  }

  if @players.size >= max_players { fail Refusal.bowl_full }
  if @arrivals.try_take(arrival_limit, Clock.monotonic()) is :wait(_) { fail Refusal.bowl_busy }
  @players.push(Player { id, name })
  to_everyone(@players, words.arrival(name, roll_call(@players, @game)))
    + [Message { to: id, text: view(@name, @players, @game, @player(id)) }]
}

pub fn Bowl.come_back(edit self, id: ClientId, key: SeatKey, now: MonotonicTime) -> Return {
  require not @players.any(player => player.id == id)
  claim identical(@arrivals, old @arrivals)
  claim keeps_limit(old @game, @game)

  // A game that resumes gives its time afresh, and no other return adds any.
  claim if succeeds and @game is not none {
    @wait_began == if old @is_paused() { now } else { old @wait_began }
  }

  claim times_the_ending(old @timing(), @timing(), now)

  // A key that a seat has is refused only for coming too often, and any other is always refused.
  claim if any player in old @players { player.key == key } {
    succeeds or fails Refusal.back_too_often
  } else {
    fails Refusal.wrong_key
  }

  claim if fails {
    identical(@timing(), old @timing())
      and @pause == old @pause
      and has_same_seats(old @players, @players)
      and every at, player in @players { player.id == (old @players)[at].id }
  }

  // The connection becomes the player who has that key, in place of any that they had.
  claim if succeeds {
    @pause is none and any owner in old @players {
      owner.key == key and result.replaced == owner.id and any player in @players {
        player.id == id
          and player.name == owner.name
          and (@game is none or is_same_seat(owner, player))
      }
    }
  }

  claim if succeeds and result.replaced is some(earlier) {
    every player in @players { player.id != earlier }
  }

  claim every other in old @players { other.key == key or keeps_connection(other, @players) }
  claim every before in old @players {
    @game is none or before.key is none or any player in @players { is_same_seat(before, player) }
  }

  // Unless somebody else's departure was waiting, all that changes in the game is who is absent. So
  // no turn is spent, no answer is asked for again, and no captaincy is affected.
  claim if old (@pause is none
      or every at, player in @players { player.key != key or at == @pause?.place }) {
    has_same_seats(old @players, @players)
      and if old @game is some(before) {
        @game is some(after)
          and has_same_progress(before, after)
          and after.ballot == before.ballot
          and after.captain == before.captain
          and after.refused == before.refused
      }
  }

  stage = @stage()
  edit game = @game else fail Refusal.wrong_key
  place = @players.find_where(each => each.key == key) else fail Refusal.wrong_key
  edit player = @players[place]
  if player.returns.try_take(return_limit, now) is :wait(_) { fail Refusal.back_too_often }
  replaced = replace(edit player.id, id)
  game.come_back(player.seat else panic("a key comes with a seat"))

  var messages = to_everyone(@players, words.comeback(@players[place].name))
  messages.push(Message { to: id, text: look(@name, @players, @game, @players[place]) })

  if @pause.take() is some(pause) and pause.place != place {
    messages += see_off(edit @players, edit @game, pause.place, pause.departure)
  }

  @keep_time(stage, now)
  Return { messages, replaced }
}

pub fn Bowl.leave(
  edit self,
  id: ClientId,
  departure: Departure,
  now: MonotonicTime,
) -> List<Message> {
  claim every player in @players { player.id != id }
  claim waits_for_the_others(old @game, @game, old @player(id).seat)
  claim times_each_move(old @timing(), @timing(), now)
  claim times_the_ending(old @timing(), @timing(), now)
  claim identical(@arrivals, old @arrivals)
  claim keeps_limit(old @game, @game)

  // Unless it ends a vote, the rest of the crew carry on from just where they were.
  claim if old @game is some(before) and has_crew_to_move(before, old @player(id).seat) {
    @game is some(after) and has_same_progress(before, after)
  }

  // A game is paused, just as it stands, exactly if this is its last connection and a seat is kept.
  claim @is_paused()
    == old (every player in @players { player.id is none or player.id == id }
      and any player in @players {
        player.seat is not none and (player.id != id or departure is :cut_off)
      })

  claim if @pause is some(pause) {
    pause.ends == now + 10m
      and identical(@timing(), old @timing())
      and (old @players)[pause.place].id == id
  }

  claim every other in old @players { other.id == id or keeps_connection(other, @players) }

  // While the game lasts, every seat keeps its name and key, unless its player has left for good.
  claim every before in old @players {
    if before.id == id and departure is :for_good {
      every player in @players { player.name != before.name or player.key is none }
    } else if @game is not none and before.seat is not none {
      any player in @players { is_same_seat(before, player) }
    }
  }

  stage = @stage()
  place = @players.find_where(player => player.id == id) else panic("the player is at this bowl")
  how: Departure = if @players[place].seat is none { :for_good } else { departure }
  if how is :for_good { @players[place].key = none }
  is_last = @players.all(player => player.id is none or player.id == id)
  if is_last and @players.any(player => player.key is not none) {
    @players[place].id = none
    @pause = Pause { place, departure: how, ends: now + max_pause }
    return [Message { to: id, text: words.departure(@players[place].name, how) }]
  }

  messages = see_off(edit @players, edit @game, place, how)
  @keep_time(stage, now)
  messages
}

// Tells the others that this player has gone, and plays on. Their seat is kept if they're cut off.
fn see_off(
  edit players: List<Player>,
  edit current: Game?,
  place: Int,
  departure: Departure,
) -> List<Message> {
  proved require are_distinct(players) and is_on_the_way_out(players, current, place, departure)
  proved require if current is some(game) { are_seated(players, game) and awaits_a_move(game) }
  spec leaver = (old players)[place]
  claim players.size <= old players.size and are_distinct(players)
  claim every player in players { is_in_order(player, current) }
  claim if current is some(game) { are_seated(players, game) and awaits_a_move(game) }
  claim every player in players { player.id is none or player.id != leaver.id }
  claim keeps_limit(old current, current)
  claim waits_for_the_others(old current, current, leaver.seat)
  claim if old current is some(before) and has_crew_to_move(before, leaver.seat) {
    current is some(after) and has_same_progress(before, after)
  }

  claim every at, before in old players {
    if at == place and departure is :for_good {
      every player in players { player.name != before.name }
    } else if current is not none {
      any player in players {
        is_same_seat(before, player) and (at == place or player.id == before.id)
      }
    } else if at != place {
      keeps_connection(before, players)
    }
  }

  player = copy players[place]
  var messages = to_everyone(players, words.departure(player.name, departure))
  match departure {
    :for_good => _ = players.remove(place)
    :cut_off => players[place].id = none
  }

  edit game = current else return messages
  seat = player.seat else return messages
  captain = game.captain
  game.leave(seat)
  if game.is_abandoned() {
    end_game(edit players, edit current)
    return messages + to_everyone(players, words.crew_has_gone)
  }

  has_new_captain = game.captain != captain
  messages += to_everyone(players, words.cook_takes_over)
  if has_new_captain {
    messages + prompt_everyone(players, game)
  } else {
    messages + end_turn_if_answered(edit players, edit current)
  }
}

pub fn Bowl.act(edit self, id: ClientId, action: Action, now: MonotonicTime) -> List<Message> {
  claim waits_for_the_others(old @game, @game, old @player(id).seat)
  claim times_each_move(old @timing(), @timing(), now)
  claim times_the_ending(old @timing(), @timing(), now)
  claim identical(@arrivals, old @arrivals)
  claim if old @game is not none and @game is not none { identical(@players, old @players) }
  claim if action is :start(_) and succeeds { @wait_began == now }
  claim keeps_limit(old @game, @game)

  // A crew gets just the limit that it asks for, and a start that's refused changes nothing.
  claim if action is :start(turns) {
    if old (@game is none and @players.size >= 2) and turns is not some(1..=6) {
      succeeds
        and @game is some(game)
        and game.turns_used == 0
        and puzzle.has_limit(game.puzzle, turns)
    } else {
      fails and identical(self, old self)
    }
  }

  // Whatever it asks for, it's never dealt a game that it can't win.
  claim if action is :start(_) and succeeds {
    @game is some(game)
      and soup.ends_on_landing(game.puzzle.conditions, game.puzzle.shortest)
      and game.puzzle.shortest.size <= game.turns_left()
  }

  player = copy @player(id)
  stage = @stage()
  messages: List<Message> = match action {
    :start(turns) => @start(player, turns)
    :look => [Message { to: id, text: look(@name, @players, @game, player) }]
    :propose(load) => @propose(player, load)
    :answer(is_yes) => @answer(player, is_yes)
  }

  @keep_time(stage, now)
  messages
}

fn Bowl.start(edit self, starter: Player, turns: RequestedTurns?) -> List<Message> {
  // A seed from the clock or a counter would let a player work out the other hands.
  claim if succeeds { random.new called }
  claim before random.new(seed) {
    last Random.bytes(8) returned bytes and seed == bytes.load_le64(0)
  }

  if @game is not none { fail Refusal.game_under_way }
  players = PlayerCount.of(@players.size) else fail Refusal.too_few_players
  chosen: TurnLimit? = if turns is some(count) {
    TurnLimit.of(count) else fail Refusal.too_few_turns
  } else {
    none
  }

  var rng = random.new(Random.bytes(8).load_le64(0))
  @game = Game.new(puzzle.invent(edit rng, players, chosen))
  for seat, edit player in @players {
    player.seat = seat
    player.key = seat_key.draw()
  }

  to_everyone(@players, words.opening(starter.name))
    + to_each(@players, player => view(@name, @players, @game, player))
}

fn Bowl.propose(edit self, player: Player, load: Group) -> List<Message> {
  proved require @pause is none

  // A refusal is free, so it mustn't depend on any condition.
  claim succeeds
    == old (@game is some(game)
      and player.seat == game.captain
      and game.ballot is none
      and game.position.can_load(load))

  edit game = @game else fail Refusal.no_game
  game.propose(player.seat else fail Refusal.watching, load)
  messages = to_everyone(@players, words.new_proposal(player.name, game.position, load))
  ending = end_turn_if_answered(edit @players, edit @game)
  messages
    + if ending.is_empty() and @game is some(open) {
      prompt_everyone(@players, open)
    } else {
      ending
    }
}

// The others hear nothing until every answer is in, so that the timing can't give a no away.
fn Bowl.answer(edit self, player: Player, is_yes: Bool) -> List<Message> {
  proved require @pause is none
  claim succeeds
    == old (@game is some(game) and player.seat is some(seat) and game.is_waiting_for(seat))

  edit game = @game else fail Refusal.no_game
  game.answer(player.seat else fail Refusal.watching, is_yes)
  to_everyone([player], words.answer_is_in) + end_turn_if_answered(edit @players, edit @game)
}

// If the turn is over, says what came of it and what's next. Otherwise there are no messages.
fn end_turn_if_answered(edit players: List<Player>, edit current: Game?) -> List<Message> {
  proved require current is some(game)
    and are_seated(players, game)
    and game.outcome() is none
    and not game.is_abandoned()
  proved require are_distinct(players) and every player in players { is_in_order(player, current) }
  claim players.size <= old players.size and are_distinct(players)
  claim every player in players {
    is_in_order(player, current)
      and any before in old players { before.id == player.id and before.name == player.name }
  }

  claim every before in old players { keeps_connection(before, players) }
  claim keeps_limit(old current, current)
  claim if current is some(game) {
    identical(players, old players) and are_seated(players, game) and awaits_a_move(game)
  }

  claim if old current is some(game) and awaits_a_move(game) {
    result.is_empty() and identical(current, old current)
  }

  claim if old current is some(before) and has_crew_to_move(before, none) {
    current is some(after) and has_same_progress(before, after)
  }

  // While anybody who is here has yet to answer, the game goes on waiting for just those.
  claim if old current is some(before)
      and any seat: Seat { before.is_waiting_for(seat) and not before.absent.has(seat) } {
    current is some(after) and after.ballot is not none and every seat: Seat {
      after.is_waiting_for(seat) == (before.is_waiting_for(seat) and not before.absent.has(seat))
    }
  }

  edit game = current else panic("a game is under way")
  report = game.settle() else return []
  messages = to_each(players, player => report_for(game, report, player))
  outcome = game.outcome()
    else return messages + to_everyone(players, words.board(game)) + prompt_everyone(players, game)

  ending = words.ending(game, outcome) + words.how_to_play_again
  end_game(edit players, edit current)
  messages + to_everyone(players, ending)
}

// Seats and keys last only as long as their game.
fn end_game(edit players: List<Player>, edit current: Game?) {
  proved require are_distinct(players)
  claim current is none and players.size <= old players.size and are_distinct(players)
  claim every player in players {
    is_in_order(player, none)
      and any before in old players { before.id == player.id and before.name == player.name }
  }

  claim every before in old players { keeps_connection(before, players) }

  current = none
  players.retain(player => player.id is not none)
  for edit player in players { player = Player { id: player.id, name: player.name } }
}

fn report_for(game: Game, report: Report, player: Player) -> Text {
  if report.verdict is :spilled and player.seat is some(seat) {
    return words.report(report) + words.overlooked(game.puzzle.hand(seat), report.left)
  }

  words.report(report)
}

// The reply to look, which is also what a player is shown when they come back.
fn look(bowl_name: Name, players: [Player], current: Game?, player: Player) -> Text {
  roll_call(players, current) + view(bowl_name, players, current, player)
}

// The game as one player may see it.
fn view(bowl_name: Name, players: [Player], current: Game?, player: Player) -> Text {
  game = current else return words.how_to_start
  var text = words.board(game) + words.history(game)
  if game.ballot is some(ballot) { text.add(words.proposal(game.position, ballot.load)) }
  text.add(secrets(game, player))
  if player.key is some(key) { text.add(words.way_back(bowl_name, key.word())) }
  text + prompt(players, game, player)
}

// Players who have to decide something are reminded of their hands.
fn prompt_everyone(players: [Player], game: Game) -> List<Message> {
  to_each(players, player => {
    reminder = if has_move(game, player) { secrets(game, player) } else { "" }
    reminder + prompt(players, game, player)
  })
}

fn has_move(game: Game, player: Player) -> Bool {
  seat = player.seat else return false
  if game.ballot is none { seat == game.captain } else { game.is_waiting_for(seat) }
}

fn secrets(game: Game, player: Player) -> Text {
  seat = player.seat else return words.watching
  words.hand(game.puzzle.hand(seat))
}

// Tells one player whose move it is.
fn prompt(players: [Player], game: Game, player: Player) -> Text {
  match (game.ballot, has_move(game, player)) {
    (none, true) => words.ask_for_load
    (none, false) => words.captain_is(name_in(players, game.captain))
    (some(_), true) => words.ask_for_answer
    (some(ballot), false) =>
      words.waiting_for(ballot.waiting_for.map(seat => name_in(players, seat)))
  }
}

fn roll_call(players: [Player], current: Game?) -> Text {
  listed = players.map(player => {
    is_away = current is some(game) and player.seat is some(seat) and game.absent.has(seat)
    words.listed_name(player.name, is_away)
  })

  words.roll_call(listed)
}

fn Bowl.player(self, id: ClientId) -> read Player {
  @players.first_where(player => player.id == id) else panic("the player is at this bowl")
}

fn name_in(players: [Player], seat: Seat) -> Str {
  (players.first_where(player => player.seat == seat) else panic("the seat's player is here")).name
}

fn to_everyone(players: [Player], text: Str) -> List<Message> { to_each(players, _ => text) }

// Those who are away are sent nothing.
fn to_each(players: [Player], text_for: fn(Player) -> Text) -> List<Message> {
  players.filter_map(player => Message { to: try player.id, text: text_for(player) })
}
