// Resigning, running out of time, and telling the players how their duel ended.
part of hall

pub type Ending = ends_met | resigned | left | out_of_time

pub fn Hall.resign(edit self, edit tx: Tx, id: PlayerId) {
  claim if (old @players).get(id)?.status is some(:seated(match_id, end)) {
    has_forfeited(old self, self, match_id, end, :resigned)
  } else {
    only_tells(old self, self, id, :not_in_a_duel)
  }

  :seated(match_id, end) = @players.at(id).status else return @tell(edit tx, id, :not_in_a_duel)
  @forfeit(edit tx, match_id, end, :resigned)
}

// Runs until it's canceled, and ends each duel in which a turn has taken too long.
pub fn watch_the_clock() {
  while tasks.sleep(1s) is :woke {
    now = Clock.monotonic()
    overdue = shared_state.read(
      Shared,
      state => state.matches.keys_where((_, game) => game.is_overdue(now)),
    )
    for match_id in overdue {
      tasks.isolated(() => end_if_overdue(match_id, now)) catch why {
        Log.line("couldn't end an overdue duel: {why}")
      }
    }
  }
}

fn end_if_overdue(match_id: MatchId, now: MonotonicTime) {
  claim before Hall.end_match(_, _, _, _) { last listener.is_stopping() returned false }

  if listener.is_stopping() { return }  // One of its players may have been sent away already.
  shared_state.change(Shared, (state, tx) => state.call_time(edit tx, match_id, now))
}

fn Hall.call_time(edit self, edit tx: Tx, match_id: MatchId, now: MonotonicTime) {
  // The knitter whose turn it is loses at the deadline, and nobody loses before it.
  claim if (old @matches).get(match_id) is some(game) and now >= game.deadline {
    late: End = if game.duel.view(:outside).is_my_turn { :outside } else { :center }
    has_forfeited(old self, self, match_id, late, :out_of_time)
  } else {
    identical(self, old self)
  }

  // Its players may have moved or left since it was found to be overdue.
  game = @matches.get(match_id) else return
  if not game.is_overdue(now) { return }
  late = game.duel.whose_turn()
  @forfeit(edit tx, match_id, late, :out_of_time)
}

fn Hall.forfeit(edit self, edit tx: Tx, match_id: MatchId, end: End, ending: Ending) {
  claim has_forfeited(old self, self, match_id, end, ending)

  @matches.at_to_edit(match_id).duel.forfeit(end)
  @end_match(edit tx, match_id, ending)
}

// Tells both players the outcome, and returns them to the lobby.
fn Hall.end_match(edit self, edit tx: Tx, match_id: MatchId, ending: Ending) {
  claim touches_only(old self, self, match_id) and not @matches.has(match_id)
  claim (old @matches).get(match_id) is some(game) and game.duel.is_over() and every end: End {
    notices = last_notices(game.duel, end, ending, hears_of_waiting(old self, game, end))
    was_told(old self, self, game.player(end), notices)
  }

  claim (old @matches).get(match_id) is some(game)
    and game.duel.outcome() is some(outcome)
    and every end: End {
      has_heard_verdict(old self, self, game, end, ending, outcome.winner)
    }

  game = copy @matches.at(match_id)
  outcome = game.duel.outcome() else panic("a match ends only when its duel is over")
  outside = game.player(:outside)
  center = game.player(:center)
  spec told = outcome
  @tell_person(edit tx, outside, :ended(:outside, ending, outcome))
  @tell_person(edit tx, center, :ended(:center, ending, outcome))

  // Telling one player left the other alone. Without these steps, the proof takes twice as long.
  prove outside != center
  prove keeps_duels(old self, self) and keeps_others(old self, self, outside, center)
  prove was_told(old self, self, outside, [:ended(:outside, ending, told)])
  prove was_told(old self, self, center, [:ended(:center, ending, told)])

  if outside is some(id) { @players.at_to_edit(id).status = :lobby }
  if center is some(id) { @players.at_to_edit(id).status = :lobby }
  @matches.remove(match_id)
  if @is_anyone_waiting_on_plain_play() {
    @tell_person(edit tx, game.solo_player(), :someone_is_waiting)
  }
}
