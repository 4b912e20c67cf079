// The players who sit around one bowl. This file has the types, and its parts have what can happen.
//
// A method has to restore the claims on Bowl before it passes `self` on, even to a private helper.
// So the helpers that run partway through a change take just the fields that they need.
part bowl/seats, bowl/turns, bowl/deadlines, bowl/views, bowl/terms, proofs/secrecy

import random
import rate_limit { Window, WindowLimit }
import ./command { Action, Name, RequestedTurns }
import ./game { Game, Report, Seat, adds_answer, would_even_out }
import ./puzzle { PlayerCount, TurnLimit, max_players }
import ./seat_key { SeatKey }
import ./soup { Group }
import ./words

// Stands for one connection, and is never used again.
pub data ClientId { number: Int }

// Some whole lines for one client.
pub data Message { to: ClientId, text: Text }

pub type Refusal =
  | name_taken
  | seat_kept
  | bowl_kept
  | bowl_full
  | bowl_busy
  | wrong_key
  | back_too_often
  | too_few_players
  | too_few_turns
  | game_under_way
  | no_game
  | watching

// A player goes for good by typing leave or quit, and is cut off by anything else. But somebody
// with no seat has nothing to come back to, and so always goes for good.
pub type Departure = for_good | cut_off

// `replaced` is the connection that the seat had until now, if it had one.
pub data Return { messages: List<Message>, replaced: ClientId? }

// Seats and keys are given out as a game starts. A player who comes later has neither, and watches.
// So nobody can get a hand by taking the name of a player who left.
data Player {
  id: ClientId?,  // none while their seat is being kept
  name: Name,
  seat: Seat? = none,
  key: SeatKey? = none,
  returns: Window = Window.new(),
}

// The last connection has gone. The game learns of that only when somebody comes back, so that they
// find it as if they had come just before. `place` is that connection's, among the players.
data Pause { place: Int, departure: Departure, ends: MonotonicTime }

pub type Bowl {
  name: Name,
  players: List<Player> = [],
  game: Game? = none,  // only while one is under way
  pause: Pause? = none,
  arrivals: Window = Window.new(),
  timer: Timer = Timer {},
}
  // A kept seat has its place and its name like any other.
  claim @players.size <= max_players and are_distinct(@players)

  // A game always waits for somebody. Unless it's paused, that's only for players who are here.
  claim if @game is some(game) { are_seated(@players, game) and awaits_a_move(game) }
  claim if @pause is some(pause) {
    @game is not none
      and is_on_the_way_out(@players, @game, pause.place, pause.departure)
      and @players[pause.place].seat is not none
      and every player in @players { player.id is none }
  } else {
    every player in @players { is_in_order(player, @game) }
  }

pub fn Bowl.new(name: Name) -> Bowl { Bowl { name } }

pub fn Bowl.is_empty(self) -> Bool { @players.is_empty() }

pub fn Bowl.is_paused(self) -> Bool { @pause is not none }

fn Bowl.player(self, id: ClientId) -> read Player {
  @players.first_where(player => player.id == id) else panic("the player is at this bowl")
}

fn has_move(game: Game, player: Player) -> Bool {
  seat = player.seat else return false
  if game.ballot is none { seat == game.captain } else { game.is_waiting_for(seat) }
}
