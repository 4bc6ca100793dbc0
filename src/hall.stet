// The state that all connections share: who is here, who is waiting, and the duels in progress. A
// change runs on a draft, so if it panics, the hall stays as it was and the others carry on.
import shared_state { SharedState, Table, Tx, Visitor }
import tasks
import server/listener
import ./computer { Computer, Level }
import ./deal
import ./duel { Duel, Move, Outcome, Refusal, View, has_yarn_to_spare }
import ./yarn { End }

part hall/pairing, hall/turns, hall/endings, hall/notices, hall/specs

pub const minutes_per_turn = 5
const remarks_per_turn = 10  // for each player
const max_queued = 16        // No remark joins an outbox that has this many notices.

pub shared port Shared = SharedState<Hall>

pub type PlayerId = distinct Int
type MatchId = distinct Int

type Status = lobby | waiting(word: Text) | seated(MatchId, End)

// Only remarks need a limit, since a whole outbox has to fit in its connection's memory. That
// empties it before each command, and otherwise a rival can only add one move, the ending and a
// line after it before this player has to act.
data Player {
  status: Status = :lobby,
  outbox: List<Notice> = [],
  remarks_heard: Int = 0,  // from their rival, in this turn
}

// A computer lives in its match, so it has no id or outbox, and it goes when the match does.
type Contestant = person(PlayerId) | computer(Computer)

fn Contestant.player(self) -> PlayerId? {
  match self {
    :person(id) => id
    :computer(_) => none
  }
}

fn Contestant.level(self) -> Level? {
  match self {
    :person(_) => none
    :computer(rival) => rival.level
  }
}

data Match { duel: Duel, outside: Contestant, center: Contestant, deadline: MonotonicTime }

fn next_deadline() -> MonotonicTime {
  claim last Clock.monotonic() returned now and result == now + 5m

  Clock.monotonic() + 1m * minutes_per_turn
}

fn Match.is_overdue(self, now: MonotonicTime) -> Bool { now >= @deadline }

fn Match.contestant(self, end: End) -> read Contestant {
  if end == :outside { @outside } else { @center }
}

// Returns none for the computer's end.
fn Match.player(self, end: End) -> PlayerId? { @contestant(end).player() }

// Returns none for a duel between people.
fn Match.solo_player(self) -> PlayerId? {
  match (@outside, @center) {
    (:person(id), :computer(_)) | (:computer(_), :person(id)) => id
    else => none
  }
}

pub type Hall {
  last_id: Int = 0,
  players: Table<PlayerId, Player> = Table(),
  waiting: Table<Text, PlayerId> = Table(),  // by the word that they gave to `play`
  matches: Table<MatchId, Match> = Table(),
}
  // A player has a seat just when that duel has them at that end. So nobody is in two duels, plays
  // against themselves, or is left in a duel that has gone.
  claim every id: PlayerId {
    if @players.get(id)?.status is some(:seated(match_id, end)) {
      @matches.get(match_id) is some(game) and game.player(end) == id
    }
  }

  claim every match_id: MatchId {
    if @matches.get(match_id) is some(game) {
      every end: End {
        if game.player(end) is some(id) { @players.get(id)?.status == :seated(match_id, end) }
      }
    }
  }

  // No duel is kept without a player in it, so no computer outlives its player.
  claim every match_id: MatchId {
    if @matches.get(match_id) is some(game) {
      game.player(:outside) is not none or game.player(:center) is not none
    }
  }

  // A player is listed under a word just when they're here and waiting on it. So nobody is paired
  // after leaving, or waits where no rival can find them.
  claim every word: Text {
    if @waiting.get(word) is some(id) { @players.get(id)?.status == :waiting(word) }
  }

  claim every id: PlayerId {
    if @players.get(id)?.status is some(:waiting(word)) { @waiting.get(word) == id }
  }

  // No id is given out twice.
  claim every id: PlayerId {
    if @players.has(id) { Int(id) <= @last_id }
  }
  claim every match_id: MatchId {
    if @matches.has(match_id) { Int(match_id) <= @last_id }
  }

fn Hall.visit_tables(edit self, edit visitor: Visitor) {
  @players.visit(edit visitor)
  @waiting.visit(edit visitor)
  @matches.visit(edit visitor)
}

pub fn new() -> SharedState<Hall> { shared_state.new(Hall {}, Hall.visit_tables) }

pub fn Hall.enter(edit self) -> PlayerId {
  claim not (old @players).has(result) and @players.get(result) == Player {}
  claim keeps_duels(old self, self) and keeps_others(old self, self, result, result)

  @last_id += 1
  id = PlayerId(@last_id)
  @players.put(id, Player {})
  id
}

pub fn Hall.leave(edit self, edit tx: Tx, id: PlayerId) {
  claim not @players.has(id)
  claim if (old @players).get(id)?.status is some(:seated(match_id, end)) {
    has_forfeited(old self, self, match_id, end, :left)
  } else {
    keeps_duels(old self, self) and keeps_others(old self, self, id, id)
  }

  if not @players.has(id) { return }  // A cleanup that was interrupted runs again.
  if @players.at(id).status is :seated(match_id, end) { @forfeit(edit tx, match_id, end, :left) }
  @stop_waiting(id)
  @players.remove(id)
}

// Passes a remark to the player's rival. It joins the same outbox as their moves, so it keeps its
// place among them. `is_listening` says whether the rival's connection can take it.
pub fn Hall.say(edit self, edit tx: Tx, id: PlayerId, remark: Str, is_listening: Bool) {
  // No board, turn or clock changes, and nobody gains or loses a seat or a place in line.
  claim keeps_duels(old self, self)
  claim every anyone: PlayerId {
    @players.get(anyone)?.status == (old @players).get(anyone)?.status
  }

  // Nobody overhears it from outside the player's duel.
  claim every other: PlayerId {
    if other != id and outbox_of(self, other) != outbox_of(old self, other) {
      @players.get(id)?.status is some(:seated(match_id, end))
        and @players.get(other)?.status == :seated(match_id, yarn.other(end))
    }
  }

  // Either both are told the remark, after all that they've been told so far, or the sender alone
  // is told why not.
  claim if not (old self).is_seated(id) { only_tells(old self, self, id, :not_in_a_duel) }
  claim if (old @players).get(id)?.status is some(:seated(match_id, end))
      and (old @matches).get(match_id) is some(game) {
    match game.contestant(yarn.other(end)) {
      :computer(_) => only_tells(old self, self, id, :computer_does_not_chat)
      :person(rival) => if not is_listening or outbox_of(old self, rival).size >= 16 {
        only_tells(old self, self, id, :not_passed_on)
      } else if remarks_heard_by(old self, rival) >= 10 {
        only_tells(old self, self, id, :said_enough)
      } else {
        was_told(old self, self, id, [:you_said(remark)])
          and was_told(old self, self, rival, [:rival_said(remark)])
          and remarks_heard_by(self, rival) == remarks_heard_by(old self, rival) + 1
          and remarks_heard_by(self, id) == remarks_heard_by(old self, id)
      }
    }
  }

  if not @is_seated(id) { return @tell(edit tx, id, :not_in_a_duel) }
  rival = @rival_of(id) else return @tell(edit tx, id, :computer_does_not_chat)
  if not is_listening or @is_rival_backed_up(id) { return @tell(edit tx, id, :not_passed_on) }
  if @players.at(rival).remarks_heard >= remarks_per_turn {
    return @tell(edit tx, id, :said_enough)
  }

  @tell(edit tx, rival, :rival_said(remark))
  @tell(edit tx, id, :you_said(remark))
}

// Returns none unless the player is in a duel with a person.
pub fn Hall.rival_of(self, id: PlayerId) -> PlayerId? {
  :seated(match_id, end) = @players.at(id).status else return none
  @matches.at(match_id).player(yarn.other(end))
}

pub fn Hall.is_rival_backed_up(self, id: PlayerId) -> Bool {
  @rival_of(id) is some(rival) and @players.at(rival).outbox.size >= max_queued
}

pub fn Hall.is_seated(self, id: PlayerId) -> Bool { @players.at(id).status is :seated(_, _) }
