// How long a game waits for a move, and how long a player may be quiet outside a game.
part of bowl

pub const max_silence = 30m  // Players stop to think, and wait for their friends.
pub const max_move_time = 30m

// What a bowl is waiting for. Each move that falls due is a different stage from the one before.
type Stage = no_game | paused | move(turn: Int, captain: Seat, is_vote: Bool)

// The times that deadlines count from. Only `update` sets them.
data Timer {
  // When the game began to wait for this proposal or these answers, or resumed if that's later.
  wait_began: MonotonicTime = MonotonicTime.distant_past(),
  last_game_ended: MonotonicTime = MonotonicTime.distant_past(),
}

// When this player is to be dropped if they haven't moved. It's none unless the game waits for
// them.
pub fn Bowl.move_deadline(self, id: ClientId) -> MonotonicTime? {
  claim (result is not none) == is_awaited(@game, @player(id).seat)
  claim if result is some(time) { time == @timer.wait_began + 30m }

  if not has_move(try @game, @player(id)) { return none }
  @timer.wait_began + max_move_time
}

// When a player is to be dropped if they send nothing more. It's none during a game.
pub fn Bowl.silence_deadline(self, last_input: MonotonicTime) -> MonotonicTime? {
  claim (result is none) == (@game is not none)
  claim if result is some(time) { time == max(last_input, @timer.last_game_ended) + 30m }

  if @game is not none { return none }
  max(last_input, @timer.last_game_ended) + max_silence
}

fn Bowl.stage(self) -> Stage {
  game = @game else return :no_game
  if @is_paused() { return :paused }
  :move(game.turns_used, game.captain, game.ballot is not none)
}

// Call this after anything that may have moved the game on.
fn Timer.update(edit self, before: Stage, after: Stage, now: MonotonicTime) {
  if after == before { return }
  match after {
    :move(_, _, _) => @wait_began = now
    :no_game => @last_game_ended = now
    :paused => {}
  }
}
