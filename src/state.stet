// The state that all connections share: the bowls, and what each client has yet to be sent. A
// change runs on a draft, so if it fails or panics, the state stays as it was.
import shared_state { KeyQueue, SharedState, Table, Tx, Visitor }
import tasks
import ./bowl { Bowl, ClientId, Departure, Message, Return, max_silence }
import ./command { Command, Name }
import ./seat_key
import ./words

// A client that falls further behind is disconnected. So it has to be more than the others can send
// them in a minute, which with a game of 60 turns is some 40 KB.
pub const max_outbox_size = 48 << 10

const max_paused_games = 1000
const output_added = tasks.Notify.new()

pub shared port Shared = SharedState<State>

// What a client has yet to be sent. If `is_last` is set, its connection ends after that.
pub data Outbox { text: Text = "", is_last: Bool = false }

data Client { outbox: Outbox = Outbox {}, bowl: Name? = none }

// A bowl lasts only while a client sits at it or its game is paused, so the limits on connections
// and on paused games bound both tables.
pub type State {
  clients: Table<ClientId, Client> = Table(),
  bowls: Table<Name, Bowl> = Table(),
  paused: KeyQueue<Name> = KeyQueue(),  // oldest first, which is the order in which they expire
  connections_so_far: Int = 0,
}

pub type Refusal = already_seated | not_seated

fn State.visit_tables(edit self, edit visitor: Visitor) {
  @clients.visit(edit visitor)
  @bowls.visit(edit visitor)
  @paused.visit(edit visitor)
}

pub fn new() -> SharedState<State> { shared_state.new(State {}, State.visit_tables) }

// Wakes when there's something in this client's outbox.
pub fn output_for(id: ClientId) -> tasks.Notify { output_added.derive(id.number) }

pub fn State.connect(edit self) -> ClientId {
  @connections_so_far += 1
  id = ClientId { number: @connections_so_far }
  @clients.put(id, Client {})
  id
}

// It's safe to call this twice, as a cleanup may.
pub fn State.disconnect(edit self, edit tx: Tx, id: ClientId) {
  @cut_off(edit tx, id)
  @clients.remove(id)
}

fn State.cut_off(edit self, edit tx: Tx, id: ClientId) {
  bowl_name = @clients.get(id)?.bowl else return
  @deliver(edit tx, @leave(id, bowl_name, :cut_off))
}

pub fn State.run(edit self, edit tx: Tx, id: ClientId, command: Command) {
  // A line may have been on its way in just as its sender's seat was taken back.
  if @clients.at(id).outbox.is_last { return }

  messages = match command {
    :join(bowl_name, name) => @join(id, bowl_name, name)
    :back(bowl_word, key_word) => @come_back(edit tx, id, bowl_word, key_word)
    :play(action) => @bowls.at_to_edit(@bowl_name_of(id)).act(id, action, Clock.monotonic())
    :leave => @leave(id, @bowl_name_of(id), :for_good)
    :help => [Message { to: id, text: words.help }]
    :quit => {
      @dismiss(edit tx, id, words.goodbye)
      @leave(id, @clients.at(id).bowl else return, :for_good)
    }
  }

  @deliver(edit tx, messages)
}

fn State.bowl_name_of(self, id: ClientId) -> Name {
  @clients.at(id).bowl else fail Refusal.not_seated
}

fn State.join(edit self, id: ClientId, bowl_name: Name, name: Name) -> List<Message> {
  if @clients.at(id).bowl is not none { fail Refusal.already_seated }
  @forget_expired_bowls()
  messages = @bowls.get_or_insert(bowl_name, Bowl.new(bowl_name)).join(id, name)
  @clients.at_to_edit(id).bowl = bowl_name
  messages
}

fn State.come_back(
  edit self,
  edit tx: Tx,
  id: ClientId,
  bowl_word: Str,
  key_word: Str,
) -> List<Message> {
  if @clients.at(id).bowl is not none { fail Refusal.already_seated }
  bowl_name = Name.of(bowl_word) else fail bowl.Refusal.wrong_key
  key = seat_key.parse(key_word) else fail bowl.Refusal.wrong_key
  @forget_expired_bowls()
  edit wanted = @bowls.get_to_edit(bowl_name) else fail bowl.Refusal.wrong_key
  Return { messages, replaced } = wanted.come_back(id, key, Clock.monotonic())
  @paused.remove(bowl_name)
  @clients.at_to_edit(id).bowl = bowl_name
  if replaced is some(earlier) {
    @clients.at_to_edit(earlier).bowl = none
    @dismiss(edit tx, earlier, words.seat_taken_back)
  }

  messages
}

fn State.leave(edit self, id: ClientId, bowl_name: Name, departure: Departure) -> List<Message> {
  messages = @bowls.at_to_edit(bowl_name).leave(id, departure, Clock.monotonic())
  if @bowls.at(bowl_name).is_paused() {
    @forget_expired_bowls()
    if @paused.size() < max_paused_games {
      @paused.push_back(bowl_name)
    } else {
      @bowls.remove(bowl_name)
    }
  } else if @bowls.at(bowl_name).is_empty() {
    @bowls.remove(bowl_name)
  }

  @clients.at_to_edit(id).bowl = none
  messages
}

// Nobody is at a paused bowl to see it expire, so this waits until somebody could tell.
fn State.forget_expired_bowls(edit self) {
  while @paused.first() is some(oldest) and @bowls.at(oldest).has_expired(Clock.monotonic()) {
    @paused.remove(oldest)
    @bowls.remove(oldest)
  }
}

fn State.deliver(edit self, edit tx: Tx, messages: [Message]) {
  for message in messages { @tell(edit tx, message.to, message.text) }
}

pub fn State.tell(edit self, edit tx: Tx, id: ClientId, text: Str) {
  edit outbox = @clients.at_to_edit(id).outbox
  if outbox.is_last { return }
  outbox.is_last = outbox.text.size + text.size > max_outbox_size
  outbox.text.add(if outbox.is_last { words.too_far_behind } else { text })
  tx.wake_all(output_for(id))
}

fn State.dismiss(edit self, edit tx: Tx, id: ClientId, goodbye: Str) {
  @tell(edit tx, id, goodbye)
  @clients.at_to_edit(id).outbox.is_last = true
}

// When this client is to be dropped if it hasn't moved. Whenever somebody else changes either
// deadline, the client is sent a message.
pub fn State.move_deadline(self, id: ClientId) -> MonotonicTime? {
  @bowls.at(try @clients.at(id).bowl).move_deadline(id)
}

// When this client is to be dropped if it sends nothing more.
pub fn State.silence_deadline(self, id: ClientId, last_input: MonotonicTime) -> MonotonicTime? {
  bowl_name = @clients.at(id).bowl else return last_input + max_silence
  @bowls.at(bowl_name).silence_deadline(last_input)
}

// This doesn't leave cutting off to the session's cleanup, which comes only after the goodbye is
// sent. A write never waits for a player whose move is late, so one who is behind in reading would
// lose the goodbye and the replies before it. Once they're cut off, it can wait without holding up
// the game.
pub fn State.cut_off_if_late(edit self, edit tx: Tx, id: ClientId) {
  if @move_deadline(id) is some(deadline) and Clock.monotonic() >= deadline {
    @dismiss(edit tx, id, words.too_slow_to_move)
    @cut_off(edit tx, id)
  }
}

pub fn State.has_output(self, id: ClientId) -> Bool { not @clients.at(id).outbox.text.is_empty() }

pub fn State.take_outbox(edit self, id: ClientId) -> Outbox {
  replace(edit @clients.at_to_edit(id).outbox, Outbox {})
}
