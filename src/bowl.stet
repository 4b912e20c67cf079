// The players who sit around one bowl, and who is told what.
import ./command { Name }

const max_players = 5

// Stands for one connection, and is never used again.
pub data ClientId { number: Int }

// Some whole lines for one client.
pub data Message { to: ClientId, text: Text }

pub type Refusal = name_taken | bowl_full

data Player { id: ClientId, name: Name }

pub type Bowl { players: List<Player> = [] }

pub fn Bowl.new() -> Bowl { Bowl {} }

pub fn Bowl.is_empty(self) -> Bool { @players.is_empty() }

pub fn Bowl.join(edit self, id: ClientId, name: Name) -> List<Message> {
  if @players.any(player => player.name == name) { fail Refusal.name_taken }
  if @players.size >= max_players { fail Refusal.bowl_full }
  @players.push(Player { id, name })
  @to_everyone(
    "{name} sits down. At this bowl: {@players.map(player => player.name).join(", ")}.\n"
  )
}

pub fn Bowl.leave(edit self, id: ClientId) -> List<Message> {
  at = @players.find_where(player => player.id == id) else panic("the player is at this bowl")
  messages = @to_everyone("{@players[at].name} leaves the bowl.\n")
  _ = @players.remove(at)
  messages
}

fn Bowl.to_everyone(self, text: Str) -> List<Message> {
  @players.map(player => Message { to: player.id, text })
}
