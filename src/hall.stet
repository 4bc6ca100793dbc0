// The state that all connections share: who is here, and who is waiting for a rival. A change runs
// on a draft, so if it panics, the hall stays as it was and the other connections carry on.
import shared_state { SharedState, Table, Tx, Visitor }
import tasks

const notice_added = tasks.Notify.new()

pub shared port Shared = SharedState<Hall>

pub type PlayerId = distinct Int

// Something that one player is told. Their own connection puts it into words.
pub type Notice = waiting | paired

type Place = lobby | waiting(word: Text)

data Player { place: Place = :lobby, outbox: List<Notice> = [] }

pub type Hall {
  last_id: Int = 0,
  players: Table<PlayerId, Player> = Table(),
  waiting: Table<Text, PlayerId> = Table(),  // by the word that they gave to `play`
}

fn Hall.visit_tables(edit self, edit visitor: Visitor) {
  @players.visit(edit visitor)
  @waiting.visit(edit visitor)
}

pub fn new() -> SharedState<Hall> { shared_state.new(Hall {}, Hall.visit_tables) }

pub fn Hall.enter(edit self) -> PlayerId {
  @last_id += 1
  id = PlayerId(@last_id)
  @players.put(id, Player {})
  id
}

pub fn Hall.leave(edit self, id: PlayerId) {
  @stop_waiting(id)
  @players.remove(id)
}

// Pairs the player with whoever is waiting on the same word, or else has them wait on it.
pub fn Hall.play(edit self, edit tx: Tx, id: PlayerId, word: Str) {
  @stop_waiting(id)  // Otherwise a second `play` would pair them with themselves.
  if @waiting.get(word) is some(rival) {
    @stop_waiting(rival)
    for each in [rival, id] { @tell(edit tx, each, :paired) }
  } else {
    @waiting.put(word, id)
    @players.at_to_edit(id).place = :waiting(word)
    @tell(edit tx, id, :waiting)
  }
}

fn Hall.stop_waiting(edit self, id: PlayerId) {
  :waiting(word) = @players.at(id).place else return
  @waiting.remove(word)
  @players.at_to_edit(id).place = :lobby
}

// Wakes the player's connection when there's a notice for it.
pub fn doorbell(id: PlayerId) -> tasks.Notify { notice_added.derive(Int(id)) }

fn Hall.tell(edit self, edit tx: Tx, id: PlayerId, take notice: Notice) {
  @players.at_to_edit(id).outbox.push(notice)
  tx.wake_all(doorbell(id))
}

pub fn Hall.has_notices(self, id: PlayerId) -> Bool { not @players.at(id).outbox.is_empty() }

pub fn Hall.take_notices(edit self, id: PlayerId) -> List<Notice> {
  replace(edit @players.at_to_edit(id).outbox, [])
}
