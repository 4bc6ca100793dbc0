// The state that all connections share: who is here, who is waiting, and the duels in progress. A
// change runs on a draft, so if it panics, the hall stays as it was and the others carry on.
import shared_state { SharedState, Table, Tx, Visitor }
import tasks
import server/listener
import ./computer { Computer, Level }
import ./deal
import ./duel { Duel, Move, Outcome, Refusal, View, has_yarn_to_spare }
import ./player_sockets { PlayerSockets }
import ./yarn { End }

part hall/pairing, hall/turns, hall/endings, hall/remarks, hall/notices, hall/specs

pub const minutes_per_turn = 5

pub shared port Shared = SharedState<Hall>

pub type PlayerId = distinct Int
type MatchId = distinct Int

type Status = lobby | waiting(word: Text) | seated(MatchId, End)

data Player {
  status: Status = :lobby,
  outbox: List<Notice> = [],
  remarks_heard: Int = 0,  // from their rival, in this turn
}

// A computer lives in its match, so it has no id or outbox, and it goes when the match does.
type Contestant = person(PlayerId) | computer(Computer)

fn Contestant.player(self) -> PlayerId? {
  match self {
    :person(id) => id
    :computer(_) => none
  }
}

fn Contestant.level(self) -> Level? {
  match self {
    :person(_) => none
    :computer(rival) => rival.level
  }
}

data Match { duel: Duel, outside: Contestant, center: Contestant, deadline: MonotonicTime }

fn next_deadline() -> MonotonicTime {
  claim last Clock.monotonic() returned now and result == now + 5m

  Clock.monotonic() + 1m * minutes_per_turn
}

fn Match.is_overdue(self, now: MonotonicTime) -> Bool { now >= @deadline }

fn Match.contestant(self, end: End) -> read Contestant {
  if end == :outside { @outside } else { @center }
}

// Returns none for the computer's end.
fn Match.player(self, end: End) -> PlayerId? { @contestant(end).player() }

// Returns none for a duel between people.
fn Match.solo_player(self) -> PlayerId? {
  match (@outside, @center) {
    (:person(id), :computer(_)) | (:computer(_), :person(id)) => id
    else => none
  }
}

pub type Hall {
  last_id: Int = 0,
  players: Table<PlayerId, Player> = Table(),
  waiting: Table<Text, PlayerId> = Table(),  // by the word that they gave to `play`
  matches: Table<MatchId, Match> = Table(),
}
  // A player has a seat just when that duel has them at that end. So nobody is in two duels, plays
  // against themselves, or is left in a duel that has gone.
  claim every id: PlayerId {
    if @players.get(id)?.status is some(:seated(match_id, end)) {
      @matches.get(match_id) is some(game) and game.player(end) == id
    }
  }

  claim every match_id: MatchId {
    if @matches.get(match_id) is some(game) {
      every end: End {
        if game.player(end) is some(id) { @players.get(id)?.status == :seated(match_id, end) }
      }
    }
  }

  // No duel is kept without a player in it, so no computer outlives its player.
  claim every match_id: MatchId {
    if @matches.get(match_id) is some(game) {
      game.player(:outside) is not none or game.player(:center) is not none
    }
  }

  // A player is listed under a word just when they're here and waiting on it. So nobody is paired
  // after leaving, or waits where no rival can find them.
  claim every word: Text {
    if @waiting.get(word) is some(id) { @players.get(id)?.status == :waiting(word) }
  }

  claim every id: PlayerId {
    if @players.get(id)?.status is some(:waiting(word)) { @waiting.get(word) == id }
  }

  // No id is given out twice.
  claim every id: PlayerId {
    if @players.has(id) { Int(id) <= @last_id }
  }
  claim every match_id: MatchId {
    if @matches.has(match_id) { Int(match_id) <= @last_id }
  }

fn Hall.visit_tables(edit self, edit visitor: Visitor) {
  @players.visit(edit visitor)
  @waiting.visit(edit visitor)
  @matches.visit(edit visitor)
}

pub fn new() -> SharedState<Hall> { shared_state.new(Hall {}, Hall.visit_tables) }

pub fn Hall.enter(edit self) -> PlayerId {
  claim not (old @players).has(result) and @players.get(result) == Player {}
  claim keeps_duels(old self, self) and keeps_others(old self, self, result, result)

  @last_id += 1
  id = PlayerId(@last_id)
  @players.put(id, Player {})
  id
}

pub fn Hall.leave(edit self, edit tx: Tx, id: PlayerId) {
  claim not @players.has(id)
  claim if (old @players).get(id)?.status is some(:seated(match_id, end)) {
    has_forfeited(old self, self, match_id, end, :left)
  } else {
    keeps_duels(old self, self) and keeps_others(old self, self, id, id)
  }

  if not @players.has(id) { return }  // A cleanup that was interrupted runs again.
  if @players.at(id).status is :seated(match_id, end) { @forfeit(edit tx, match_id, end, :left) }
  @stop_waiting(id)
  @players.remove(id)
}

pub fn Hall.is_seated(self, id: PlayerId) -> Bool { @players.at(id).status is :seated(_, _) }

pub fn is_seated(id: PlayerId) -> Bool { shared_state.read(Shared, state => state.is_seated(id)) }
