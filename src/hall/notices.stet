// What players are told, and the outboxes that hold it until their connections send it.
part of hall

const notice_added = tasks.Notify.new()

// Something that one player is told. Their own connection puts it into words.
pub type Notice =
  | waiting
  | started(End, Level?, View)  // The level is none if the rival is a person.
  | you_moved(Move, View)
  | rival_moved(Move, View)
  | looked(View)
  | you_said(remark: Text)
  | rival_said(remark: Text)
  | ended(End, Ending, Outcome)
  | someone_is_waiting
  | refused(Refusal)
  | not_in_a_duel
  | already_in_a_duel
  | computer_does_not_chat
  | not_passed_on
  | said_enough

// Wakes the player's connection when there's a notice for it.
pub fn doorbell(id: PlayerId) -> tasks.Notify { notice_added.derive(Int(id)) }

// Every notice goes through here, so each caller has to prove that the player may hear it.
fn Hall.tell(edit self, edit tx: Tx, id: PlayerId, take notice: Notice) {
  proved require may_hear(self, id, notice)
  claim only_tells(old self, self, id, old notice)

  edit player = @players.at_to_edit(id)
  player.remarks_heard = player.remarks_heard_after(notice)
  player.outbox.push(notice)
  tx.wake_all(doorbell(id))
}

// `who` is none for the computer, which is shown its board only when it's asked for a move.
fn Hall.tell_person(edit self, edit tx: Tx, who: PlayerId?, take notice: Notice) {
  proved require if who is some(id) { may_hear(self, id, notice) }
  claim if who is some(id) {
    only_tells(old self, self, id, old notice)
  } else {
    identical(self, old self)
  }

  if who is some(id) { @tell(edit tx, id, notice) }
}

pub fn Hall.has_notices(self, id: PlayerId) -> Bool { not @players.at(id).outbox.is_empty() }

pub fn has_notices(id: PlayerId) -> Bool {
  shared_state.read(Shared, state => state.has_notices(id))
}

pub fn Hall.take_notices(edit self, id: PlayerId) -> List<Notice> {
  // A player gets their own notices, all of them, in order and just once.
  claim (old @players).get(id)?.outbox == result and not @has_notices(id)
  claim touches_outbox_only(old self, self, id)
  claim remarks_heard_by(self, id) == remarks_heard_by(old self, id)

  replace(edit @players.at_to_edit(id).outbox, [])
}

pub fn Hall.look(edit self, edit tx: Tx, id: PlayerId) {
  claim touches_outbox_only(old self, self, id)
  claim remarks_heard_by(self, id) == remarks_heard_by(old self, id)

  notice: Notice = match @players.at(id).status {
    :lobby => :not_in_a_duel
    :waiting(_) => :waiting
    :seated(match_id, end) => :looked(@matches.at(match_id).duel.view(end))
  }

  @tell(edit tx, id, notice)
}
