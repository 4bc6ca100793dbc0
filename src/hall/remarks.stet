// All that decides whether a remark is passed on. `Hall.say` has the reasons for refusing one, in
// order, and the functions after it say what each means.
part of hall

const remarks_per_turn = 10  // for each player
const max_queued = 16        // No remark joins an outbox that has this many notices.

// A rival whose outbox is full gets a tenth of a second to empty it.
const catch_up_pauses = 100
const catch_up_pause = 1ms

pub fn say(id: PlayerId, remark: Str) {
  let_rival_catch_up(id)

  // Nothing waits between these, so the rival who's checked is the one who gets the remark.
  is_listening = is_rival_listening(id)
  shared_state.change(Shared, (state, tx) => state.say(edit tx, id, remark, is_listening))
}

// Passes a remark to the player's rival. It joins the same outbox as their moves, so it keeps its
// place among them. `is_listening` says whether the rival's connection can take it.
fn Hall.say(edit self, edit tx: Tx, id: PlayerId, remark: Str, is_listening: Bool) {
  // No board, turn or clock changes, and nobody gains or loses a seat or a place in line.
  claim keeps_duels(old self, self)
  claim every anyone: PlayerId {
    @players.get(anyone)?.status == (old @players).get(anyone)?.status
  }

  // Nobody overhears it from outside the player's duel.
  claim every other: PlayerId {
    if other != id and outbox_of(self, other) != outbox_of(old self, other) {
      @players.get(id)?.status is some(:seated(match_id, end))
        and @players.get(other)?.status == :seated(match_id, yarn.other(end))
    }
  }

  // Either both are told the remark, after all that they've been told so far, or the sender alone
  // is told why not.
  claim if not (old self).is_seated(id) { only_tells(old self, self, id, :not_in_a_duel) }
  claim if (old @players).get(id)?.status is some(:seated(match_id, end))
      and (old @matches).get(match_id) is some(game) {
    match game.contestant(yarn.other(end)) {
      :computer(_) => only_tells(old self, self, id, :computer_does_not_chat)
      :person(rival) => if not is_listening or outbox_of(old self, rival).size >= 16 {
        only_tells(old self, self, id, :not_passed_on)
      } else if remarks_heard_by(old self, rival) >= 10 {
        only_tells(old self, self, id, :said_enough)
      } else {
        was_told(old self, self, id, [:you_said(remark)])
          and was_told(old self, self, rival, [:rival_said(remark)])
          and remarks_heard_by(self, rival) == remarks_heard_by(old self, rival) + 1
          and remarks_heard_by(self, id) == remarks_heard_by(old self, id)
      }
    }
  }

  if not @is_seated(id) { return @tell(edit tx, id, :not_in_a_duel) }
  rival = @rival_of(id) else return @tell(edit tx, id, :computer_does_not_chat)
  if not is_listening or @is_rival_backed_up(id) { return @tell(edit tx, id, :not_passed_on) }
  if @players.at(rival).remarks_heard >= remarks_per_turn {
    return @tell(edit tx, id, :said_enough)
  }

  @tell(edit tx, rival, :rival_said(remark))
  @tell(edit tx, id, :you_said(remark))
}

// Returns none unless the player is in a duel with a person.
fn Hall.rival_of(self, id: PlayerId) -> PlayerId? {
  :seated(match_id, end) = @players.at(id).status else return none
  @matches.at(match_id).player(yarn.other(end))
}

// Once a shutdown has begun, an idle connection is sent nothing but its goodbye.
fn is_rival_listening(id: PlayerId) -> Bool {
  rival = shared_state.read(Shared, state => state.rival_of(id)) else return false
  not listener.is_stopping() and has_room_for_remarks(rival)
}

// A connection takes no commands while it waits to write, and is cut off if that lasts a minute. So
// remarks may take up only half of what its socket holds, and the rest is kept for the duel itself.
fn has_room_for_remarks(id: PlayerId) -> Bool {
  socket = PlayerSockets.get(id) else return false  // Their connection has ended.
  Net.unacked_bytes(socket) < player_sockets.capacity(socket) / 2
}

// A whole outbox has to fit in its connection's memory, and only remarks need a limit. The
// connection empties it before each command, and otherwise a rival can only add one move, the
// ending and a line after it before this player has to act.
fn Hall.is_rival_backed_up(self, id: PlayerId) -> Bool {
  @rival_of(id) is some(rival) and @players.at(rival).outbox.size >= max_queued
}

// Ten remarks, a move and ten more are over `max_queued`. If they come at once, while the rival's
// connection is busy with lines of its own, they can fill the outbox of a rival who is reading.
fn let_rival_catch_up(id: PlayerId) {
  for _ in 0..catch_up_pauses {
    is_backed_up = shared_state.read(Shared, state => state.is_rival_backed_up(id))
    if not is_backed_up or not is_rival_listening(id) { return }
    _ = tasks.sleep(catch_up_pause)
  }
}

// How many of their rival's remarks a player has heard in this turn, once they're told `notice`.
fn Player.remarks_heard_after(self, notice: Notice) -> Int {
  match notice {
    :rival_said(_) => @remarks_heard + 1
    :started(_, _, _) | :you_moved(_, _) | :rival_moved(_, _) => 0
    else => @remarks_heard
  }
}
