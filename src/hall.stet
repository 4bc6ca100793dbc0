// The state that all connections share: who is here, who is waiting, and the duels in progress. A
// change runs on a draft, so if it panics, the hall stays as it was and the others carry on.
import shared_state { SharedState, Table, Tx, Visitor }
import tasks
import server/listener
import ./computer { Computer, Level }
import ./deal
import ./duel { Duel, Move, Outcome, Refusal, View, has_yarn_to_spare }
import ./yarn { End }

part hall/notices, hall/pairing, hall/specs

pub const minutes_per_turn = 5
const remarks_per_turn = 10  // for each player
const max_queued = 16        // No remark joins an outbox that has this many notices.

pub shared port Shared = SharedState<Hall>

pub type PlayerId = distinct Int
type MatchId = distinct Int

pub type Ending = ends_met | resigned | left | out_of_time

type Status = lobby | waiting(word: Text) | seated(MatchId, End)

// Only remarks need a limit, since a whole outbox has to fit in its connection's memory. That
// empties it before each command, and otherwise a rival can only add one move, the ending and a
// line after it before this player has to act.
data Player {
  status: Status = :lobby,
  outbox: List<Notice> = [],
  remarks_heard: Int = 0,  // from their rival, in this turn
}

// A computer lives in its match, so it has no id or outbox, and it goes when the match does.
type Contestant = person(PlayerId) | computer(Computer)

fn Contestant.player(self) -> PlayerId? {
  match self {
    :person(id) => id
    :computer(_) => none
  }
}

fn Contestant.level(self) -> Level? {
  match self {
    :person(_) => none
    :computer(rival) => rival.level
  }
}

data Match { duel: Duel, outside: Contestant, center: Contestant, deadline: MonotonicTime }

fn next_deadline() -> MonotonicTime {
  claim last Clock.monotonic() returned now and result == now + 5m

  Clock.monotonic() + 1m * minutes_per_turn
}

fn Match.is_overdue(self, now: MonotonicTime) -> Bool { now >= @deadline }

fn Match.contestant(self, end: End) -> read Contestant {
  if end == :outside { @outside } else { @center }
}

// Returns none for the computer's end.
fn Match.player(self, end: End) -> PlayerId? { @contestant(end).player() }

// Returns none for a duel between people.
fn Match.solo_player(self) -> PlayerId? {
  match (@outside, @center) {
    (:person(id), :computer(_)) | (:computer(_), :person(id)) => id
    else => none
  }
}

// The one place where a computer is shown anything.
fn Match.ask_computer(edit self, end: End) -> Move {
  proved require not @duel.is_over() and @duel.whose_turn() == end

  // Its move, and all that it remembers, follow from what it knew and from its own board.
  claim (old self).contestant(end) is :computer(was)
    and @contestant(end) is :computer(now)
    and (now, result) == was.after((old @duel).view(end))
  claim identical(@duel, old @duel) and @deadline == old @deadline
  claim @contestant(yarn.other(end)) == (old self).contestant(yarn.other(end))

  // The move won't be refused.
  claim @duel.after(end, result) is :played(_) by {
    duel.view_knows_the_rules(@duel, end, result)  // The computer goes by what its board allows.
  }

  view = @duel.view(end)
  edit contestant = if end == :outside { @outside } else { @center }
  if edit contestant is :computer(rival) { return rival.choose(view) }
  panic("that end is a person's")
}

pub type Hall {
  last_id: Int = 0,
  players: Table<PlayerId, Player> = Table(),
  waiting: Table<Text, PlayerId> = Table(),  // by the word that they gave to `play`
  matches: Table<MatchId, Match> = Table(),
}
  // A player has a seat just when that duel has them at that end. So nobody is in two duels, plays
  // against themselves, or is left in a duel that has gone.
  claim every id: PlayerId {
    if @players.get(id)?.status is some(:seated(match_id, end)) {
      @matches.get(match_id) is some(game) and game.player(end) == id
    }
  }

  claim every match_id: MatchId {
    if @matches.get(match_id) is some(game) {
      every end: End {
        if game.player(end) is some(id) { @players.get(id)?.status == :seated(match_id, end) }
      }
    }
  }

  // No duel is kept without a player in it, so no computer outlives its player.
  claim every match_id: MatchId {
    if @matches.get(match_id) is some(game) {
      game.player(:outside) is not none or game.player(:center) is not none
    }
  }

  // A player is listed under a word just when they're here and waiting on it. So nobody is paired
  // after leaving, or waits where no rival can find them.
  claim every word: Text {
    if @waiting.get(word) is some(id) { @players.get(id)?.status == :waiting(word) }
  }

  claim every id: PlayerId {
    if @players.get(id)?.status is some(:waiting(word)) { @waiting.get(word) == id }
  }

  // No id is given out twice.
  claim every id: PlayerId {
    if @players.has(id) { Int(id) <= @last_id }
  }
  claim every match_id: MatchId {
    if @matches.has(match_id) { Int(match_id) <= @last_id }
  }

fn Hall.visit_tables(edit self, edit visitor: Visitor) {
  @players.visit(edit visitor)
  @waiting.visit(edit visitor)
  @matches.visit(edit visitor)
}

pub fn new() -> SharedState<Hall> { shared_state.new(Hall {}, Hall.visit_tables) }

pub fn Hall.enter(edit self) -> PlayerId {
  claim not (old @players).has(result) and @players.get(result) == Player {}
  claim keeps_duels(old self, self) and keeps_others(old self, self, result, result)

  @last_id += 1
  id = PlayerId(@last_id)
  @players.put(id, Player {})
  id
}

pub fn Hall.leave(edit self, edit tx: Tx, id: PlayerId) {
  claim not @players.has(id)
  claim if (old @players).get(id)?.status is some(:seated(match_id, end)) {
    has_forfeited(old self, self, match_id, end, :left)
  } else {
    keeps_duels(old self, self) and keeps_others(old self, self, id, id)
  }

  if not @players.has(id) { return }  // A cleanup that was interrupted runs again.
  if @players.at(id).status is :seated(match_id, end) { @forfeit(edit tx, match_id, end, :left) }
  @stop_waiting(id)
  @players.remove(id)
}

pub fn Hall.move(edit self, edit tx: Tx, id: PlayerId, move: Move) {
  claim if not (old self).is_seated(id) { only_tells(old self, self, id, :not_in_a_duel) }
  claim if (old @players).get(id)?.status is some(:seated(match_id, _)) {
    touches_only(old self, self, match_id)
  }

  // The move is played as it was asked for, at the player's own end, and this is all that the two
  // are told of it. A refusal doesn't restart the clock, and the rival doesn't hear of it.
  claim if (old @players).get(id)?.status is some(:seated(match_id, end))
      and (old @matches).get(match_id) is some(game) {
    rival_end = yarn.other(end)
    rival = game.player(rival_end)
    match game.duel.after(end, move) {
      :refused(reason) => identical(@matches.get(match_id), some(game))
        and was_told(old self, self, id, [:refused(reason)])
        and was_told(old self, self, rival, [])
      :played(next) => (rival is none and not next.is_over())
        or has_moved(old self, self, match_id, end, move, next)
    }
  }

  // If that leaves the computer to move, it does so just once, from what it knew and its own board.
  claim if (old @players).get(id)?.status is some(:seated(match_id, end))
      and (old @matches).get(match_id) is some(game)
      and game.contestant(yarn.other(end)) is :computer(was)
      and game.duel.after(end, move) is :played(next)
      and not next.is_over() {
    heard = outbox_of(old self, id) + [:you_moved(move, next.view(end))]
    rival_end = yarn.other(end)
    (now, answer) = was.after(next.view(rival_end))
    next.after(rival_end, answer) is :played(last)
      and has_answered(self, match_id, rival_end, now, last)
      and outbox_of(self, id)
        == heard
          + [:rival_moved(answer, last.view(end))]
          + last_notices(last, end, :ends_met, has_plain_wait(self))
  }

  // A player is never left waiting for the computer.
  claim if (old @players).get(id)?.status is some(:seated(match_id, end))
      and (old @matches).get(match_id)?.duel.whose_turn() == end
      and @matches.get(match_id) is some(game) {
    game.player(game.duel.whose_turn()) is not none
  }

  // Every move that's played, of whatever kind, gives the rival a full clock.
  claim if (old @players).get(id)?.status is some(:seated(match_id, end))
      and (old @matches).get(match_id)?.duel.after(end, move) is some(:played(_))
      and @matches.get(match_id) is some(game) {
    last next_deadline() returned deadline and game.deadline == deadline
  }

  :seated(match_id, end) = @players.at(id).status else return @tell(edit tx, id, :not_in_a_duel)
  @take_turn(edit tx, match_id, end, move) catch reason {
    return @tell(edit tx, id, :refused(reason))
  }

  spec first = (old @matches).at(match_id)
  prove first.player(end) == id
  prove if @matches.get(match_id) is some(game) {
    game.player(end) == id
      and game.contestant(yarn.other(end)) == first.contestant(yarn.other(end))
      and game.duel.whose_turn() == yarn.other(end)
  }

  prove if first.duel.after(end, move) returns :played(next) {
    if not next.is_over() { @matches.get(match_id)?.duel == next }
  }

  prove if @matches.get(match_id) is some(game) {
    if game.duel.view(end) returns mine {
      outbox_of(self, id) == outbox_of(old self, id) + [:you_moved(move, mine)]
    }
  }

  @let_computer_move(edit tx, match_id)
}

// People and the computer both move through here.
fn Hall.take_turn(edit self, edit tx: Tx, match_id: MatchId, end: End, move: Move) {
  claim touches_only(old self, self, match_id)
  claim (old @matches).get(match_id) is some(game) and match game.duel.after(end, move) {
    :refused(reason) => fails reason
      and identical(@matches.get(match_id), some(game))
      and keeps_others(old self, self, none, none)
    :played(next) => succeeds and has_moved(old self, self, match_id, end, move, next)
  }

  claim if succeeds and @matches.get(match_id) is some(game) {
    (old @matches).get(match_id) is some(was)
      and game.outside == was.outside
      and game.center == was.center
      and (last next_deadline() returned deadline and game.deadline == deadline)
  }

  // The rest follow from those, and are spelled out for the proofs about two turns in a row.
  claim if (old @matches).get(match_id) is some(was) and has_yarn_to_spare(was.duel) {
    @matches.has(match_id)
  }

  claim if (old @matches).get(match_id)?.duel.after(end, move) is some(:played(next)) {
    succeeds and is_kept(self, match_id, next)
  }

  claim if succeeds and @matches.get(match_id) is some(game) {
    was_told(old self, self, game.player(end), [:you_moved(move, game.duel.view(end))])
  }

  claim if fails { keeps_duels(old self, self) }
  claim if succeeds and @matches.get(match_id) is some(game) { not game.duel.is_over() }
  claim if succeeds and @matches.get(match_id) is some(game) {
    game.duel.whose_turn() == yarn.other(end)
  }

  @matches.at_to_edit(match_id).duel.play(end, move)
  @matches.at_to_edit(match_id).deadline = next_deadline()
  game = copy @matches.at(match_id)
  rival_end = yarn.other(end)
  @tell_person(edit tx, game.player(end), :you_moved(move, game.duel.view(end)))
  @tell_person(edit tx, game.player(rival_end), :rival_moved(move, game.duel.view(rival_end)))
  if game.duel.is_over() { @end_match(edit tx, match_id, :ends_met) }
}

// Does nothing unless it's the computer's turn. That turn is taken in the same change as the one
// that began it, so the player's next line, and the clock, never find the computer still to move.
fn Hall.let_computer_move(edit self, edit tx: Tx, match_id: MatchId) {
  proved require if @matches.get(match_id) is some(game) { not game.duel.is_over() }

  // It takes one turn, with the move that it chose from its own board.
  claim if (old @matches).get(match_id) is some(game)
      and game.contestant(game.duel.whose_turn()) is :computer(was) {
    end = game.duel.whose_turn()
    (now, answer) = was.after(game.duel.view(end))
    game.duel.after(end, answer) is :played(next)
      and game.solo_player() is some(id)
      and has_answered(self, match_id, end, now, next)
      and outbox_of(self, id)
        == outbox_of(old self, id)
          + [:rival_moved(answer, next.view(yarn.other(end)))]
          + last_notices(next, yarn.other(end), :ends_met, has_plain_wait(self))
  } else {
    identical(self, old self) and next_deadline never called
  }

  claim if (old @matches).has(match_id) { touches_only(old self, self, match_id) }
  claim if (old @matches).get(match_id) is some(was) and has_yarn_to_spare(was.duel) {
    @matches.has(match_id)
  }

  // It's then a person's turn, and everyone has the seat that they had.
  claim if @matches.get(match_id) is some(game) {
    game.player(game.duel.whose_turn()) is not none
      and (old @matches).get(match_id) is some(was)
      and every end: End {
        game.player(end) == was.player(end)
          and game.contestant(end).level() == was.contestant(end).level()
      }
  }

  claim if (old @matches).get(match_id) is some(was)
      and was.player(was.duel.whose_turn()) is none
      and @matches.get(match_id) is some(game) {
    last next_deadline() returned deadline and game.deadline == deadline
  }

  game = @matches.get(match_id) else return  // The player's move may have ended the duel.
  end = game.duel.whose_turn()
  if game.player(end) is not none { return }
  spec first = game
  move = @matches.at_to_edit(match_id).ask_computer(end)
  prove first.contestant(end) is :computer(was) and was.after(first.duel.view(end)).1 == move
  prove @matches.get(match_id) is some(kept)
    and identical(kept.duel, first.duel)
    and every each: End { kept.player(each) == first.player(each) }
  @take_turn(edit tx, match_id, end, move) catch _ {
    panic("the computer chooses only moves that are allowed")
  }

  spec viewer = yarn.other(end)
  prove first.solo_player() is not none and first.solo_player() == first.player(viewer)
  prove first.contestant(end) is :computer(was)
    and if @matches.get(match_id) is some(kept) {
      kept.contestant(end) == :computer(was.after(first.duel.view(end)).0)
    } else {
      true
    }

  prove first.duel.after(end, move) is :played(next) and is_kept(self, match_id, next)
  prove first.duel.after(end, move) is :played(next)
    and first.player(viewer) is some(id)
    and outbox_of(self, id)
      == outbox_of(old self, id)
        + [:rival_moved(move, next.view(viewer))]
        + last_notices(next, viewer, :ends_met, has_plain_wait(self))
}

// Passes a remark to the player's rival. It joins the same outbox as their moves, so it keeps its
// place among them. `is_listening` says whether the rival's connection can take it.
pub fn Hall.say(edit self, edit tx: Tx, id: PlayerId, remark: Str, is_listening: Bool) {
  // No board, turn or clock changes, and nobody gains or loses a seat or a place in line.
  claim keeps_duels(old self, self)
  claim every anyone: PlayerId {
    @players.get(anyone)?.status == (old @players).get(anyone)?.status
  }

  // Nobody overhears it from outside the player's duel.
  claim every other: PlayerId {
    if other != id and outbox_of(self, other) != outbox_of(old self, other) {
      @players.get(id)?.status is some(:seated(match_id, end))
        and @players.get(other)?.status == :seated(match_id, yarn.other(end))
    }
  }

  // Either both are told the remark, after all that they've been told so far, or the sender alone
  // is told why not.
  claim if not (old self).is_seated(id) { only_tells(old self, self, id, :not_in_a_duel) }
  claim if (old @players).get(id)?.status is some(:seated(match_id, end))
      and (old @matches).get(match_id) is some(game) {
    match game.contestant(yarn.other(end)) {
      :computer(_) => only_tells(old self, self, id, :computer_does_not_chat)
      :person(rival) => if not is_listening or outbox_of(old self, rival).size >= 16 {
        only_tells(old self, self, id, :not_passed_on)
      } else if remarks_heard_by(old self, rival) >= 10 {
        only_tells(old self, self, id, :said_enough)
      } else {
        was_told(old self, self, id, [:you_said(remark)])
          and was_told(old self, self, rival, [:rival_said(remark)])
          and remarks_heard_by(self, rival) == remarks_heard_by(old self, rival) + 1
          and remarks_heard_by(self, id) == remarks_heard_by(old self, id)
      }
    }
  }

  if not @is_seated(id) { return @tell(edit tx, id, :not_in_a_duel) }
  rival = @rival_of(id) else return @tell(edit tx, id, :computer_does_not_chat)
  if not is_listening or @is_rival_backed_up(id) { return @tell(edit tx, id, :not_passed_on) }
  if @players.at(rival).remarks_heard >= remarks_per_turn {
    return @tell(edit tx, id, :said_enough)
  }

  @tell(edit tx, rival, :rival_said(remark))
  @tell(edit tx, id, :you_said(remark))
}

// Returns none unless the player is in a duel with a person.
pub fn Hall.rival_of(self, id: PlayerId) -> PlayerId? {
  :seated(match_id, end) = @players.at(id).status else return none
  @matches.at(match_id).player(yarn.other(end))
}

pub fn Hall.is_rival_backed_up(self, id: PlayerId) -> Bool {
  @rival_of(id) is some(rival) and @players.at(rival).outbox.size >= max_queued
}

pub fn Hall.resign(edit self, edit tx: Tx, id: PlayerId) {
  claim if (old @players).get(id)?.status is some(:seated(match_id, end)) {
    has_forfeited(old self, self, match_id, end, :resigned)
  } else {
    only_tells(old self, self, id, :not_in_a_duel)
  }

  :seated(match_id, end) = @players.at(id).status else return @tell(edit tx, id, :not_in_a_duel)
  @forfeit(edit tx, match_id, end, :resigned)
}

// Runs until it's canceled, and ends each duel in which a turn has taken too long.
pub fn watch_the_clock() {
  while tasks.sleep(1s) is :woke {
    now = Clock.monotonic()
    overdue = shared_state.read(
      Shared,
      state => state.matches.keys_where((_, game) => game.is_overdue(now)),
    )
    for match_id in overdue {
      tasks.isolated(() => end_if_overdue(match_id, now)) catch why {
        Log.line("couldn't end an overdue duel: {why}")
      }
    }
  }
}

fn end_if_overdue(match_id: MatchId, now: MonotonicTime) {
  claim before Hall.end_match(_, _, _, _) { last listener.is_stopping() returned false }

  if listener.is_stopping() { return }  // One of its players may have been sent away already.
  shared_state.change(Shared, (state, tx) => state.call_time(edit tx, match_id, now))
}

fn Hall.call_time(edit self, edit tx: Tx, match_id: MatchId, now: MonotonicTime) {
  // The knitter whose turn it is loses at the deadline, and nobody loses before it.
  claim if (old @matches).get(match_id) is some(game) and now >= game.deadline {
    late: End = if game.duel.view(:outside).is_my_turn { :outside } else { :center }
    has_forfeited(old self, self, match_id, late, :out_of_time)
  } else {
    identical(self, old self)
  }

  // Its players may have moved or left since it was found to be overdue.
  game = @matches.get(match_id) else return
  if not game.is_overdue(now) { return }
  late = game.duel.whose_turn()
  @forfeit(edit tx, match_id, late, :out_of_time)
}

fn Hall.forfeit(edit self, edit tx: Tx, match_id: MatchId, end: End, ending: Ending) {
  claim has_forfeited(old self, self, match_id, end, ending)

  @matches.at_to_edit(match_id).duel.forfeit(end)
  spec game = @matches.at(match_id)
  prove every each: End {
    game.player(each) == (old @matches).at(match_id).player(each)
  }

  spec lost = self
  @end_match(edit tx, match_id, ending)
  prove touches_only(old self, self, match_id)
  prove every each: End {
    has_heard_verdict(lost, self, game, each, ending, yarn.other(end))
  }

  prove every each: End {
    has_heard_verdict(old self, self, game, each, ending, yarn.other(end))
  }
}

// Tells both players the outcome, and returns them to the lobby.
fn Hall.end_match(edit self, edit tx: Tx, match_id: MatchId, ending: Ending) {
  claim touches_only(old self, self, match_id) and not @matches.has(match_id)
  claim (old @matches).get(match_id) is some(game) and game.duel.is_over() and every end: End {
    notices = last_notices(game.duel, end, ending, hears_of_waiting(old self, game, end))
    was_told(old self, self, game.player(end), notices)
  }

  claim (old @matches).get(match_id) is some(game)
    and game.duel.outcome() is some(outcome)
    and every end: End {
      has_heard_verdict(old self, self, game, end, ending, outcome.winner)
    }

  game = copy @matches.at(match_id)
  outcome = game.duel.outcome() else panic("a match ends only when its duel is over")
  outside = game.player(:outside)
  center = game.player(:center)
  spec told = outcome
  @tell_person(edit tx, outside, :ended(:outside, ending, outcome))
  @tell_person(edit tx, center, :ended(:center, ending, outcome))
  prove outside != center
  prove keeps_duels(old self, self) and keeps_others(old self, self, outside, center)
  prove was_told(old self, self, outside, [:ended(:outside, ending, told)])
  prove was_told(old self, self, center, [:ended(:center, ending, told)])
  if outside is some(id) { @players.at_to_edit(id).status = :lobby }
  if center is some(id) { @players.at_to_edit(id).status = :lobby }
  @matches.remove(match_id)
  if @is_anyone_waiting_on_plain_play() {
    @tell_person(edit tx, game.solo_player(), :someone_is_waiting)
  }
}

pub fn Hall.is_seated(self, id: PlayerId) -> Bool { @players.at(id).status is :seated(_, _) }
