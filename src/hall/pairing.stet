// Waiting for a rival, and starting a duel with one or with the computer.
part of hall

// Pairs the player with whoever is waiting on the same word, or else has them wait on it.
pub fn Hall.play(edit self, edit tx: Tx, id: PlayerId, word: Str) {
  claim if (old self).is_seated(id) { only_tells(old self, self, id, :already_in_a_duel) }
  claim keeps_duels_under_way(old self, self)

  // Whoever waited gets the outside, and nobody else is disturbed.
  claim if not (old self).is_seated(id) {
    if (old @waiting).get(word) is some(rival) and rival != id {
      @players.get(id)?.status is some(:seated(match_id, :center))
        and @players.get(rival)?.status == :seated(match_id, :outside)
        and keeps_others(old self, self, id, rival)
    } else {
      @players.get(id)?.status == :waiting(word) and keeps_others(old self, self, id, id)
    }
  }

  // A new match has the duel that was just dealt, and its first turn has a full clock.
  claim if not (old self).is_seated(id) and @players.get(id)?.status is some(:seated(match_id, _)) {
    @matches.get(match_id) is some(game)
      and (last Duel.new returned dealt and game.duel == dealt)
      and (last next_deadline() returned deadline and game.deadline == deadline)
  }

  if @is_seated(id) { return @tell(edit tx, id, :already_in_a_duel) }
  @stop_waiting(id)  // Otherwise a second `play` would pair them with themselves.
  if @waiting.get(word) is some(rival) {
    @stop_waiting(rival)

    // Without this step, the proof needs the longer search.
    prove keeps_others(old self, self, id, rival)
      and rival != id
      and (old @waiting).get(word) == rival
    _ = @start_match(edit tx, :person(rival), :person(id))
  } else {
    @waiting.put(word, id)
    @players.at_to_edit(id).status = :waiting(word)
    @tell(edit tx, id, :waiting)
  }
}

// Starts a duel against the computer, with the player at `end`.
pub fn Hall.solo(edit self, edit tx: Tx, id: PlayerId, level: Level, end: End) {
  claim if (old self).is_seated(id) { only_tells(old self, self, id, :already_in_a_duel) }
  claim keeps_others(old self, self, id, id)
  claim keeps_duels_under_way(old self, self)

  // The player has the end and the level that they asked for, and it's their turn.
  claim if not (old self).is_seated(id) {
    @players.get(id)?.status is some(:seated(match_id, seated_end))
      and seated_end == end
      and @matches.get(match_id) is some(game)
      and game.contestant(yarn.other(end)).level() == level
      and game.duel.whose_turn() == end
  }

  // The computer begins by knowing only its level and its end.
  claim before Hall.start_match(_, _, outside, center) {
    (if end == :outside { center } else { outside }) == :computer(Computer(level, yarn.other(end)))
  }

  // The player's first turn has a full clock.
  claim if not (old self).is_seated(id) and @players.get(id)?.status is some(:seated(match_id, _)) {
    @matches.get(match_id) is some(game)
      and (last next_deadline() returned deadline and game.deadline == deadline)
  }

  if @is_seated(id) { return @tell(edit tx, id, :already_in_a_duel) }
  @stop_waiting(id)
  rival: Contestant = :computer(Computer(level, yarn.other(end)))
  match_id = match end {
    :outside => @start_match(edit tx, :person(id), rival)
    :center => @start_match(edit tx, rival, :person(id))
  }

  @let_computer_move(edit tx, match_id)
}

fn Hall.stop_waiting(edit self, id: PlayerId) {
  :waiting(word) = @players.at(id).status else return
  @waiting.remove(word)
  @players.at_to_edit(id).status = :lobby
}

// A plain `play` waits on the empty word.
fn Hall.is_anyone_waiting_on_plain_play(self) -> Bool { @waiting.has("") }

fn Hall.start_match(edit self, edit tx: Tx, outside: Contestant, center: Contestant) -> MatchId {
  proved require outside.player() != center.player()
  proved require if outside.player() is some(id) { @players.get(id)?.status == :lobby }
  proved require if center.player() is some(id) { @players.get(id)?.status == :lobby }

  // Each duel has a strand of its own, and each knitter has a draw of their own. If one draw served
  // both, they'd know each other's secret.
  claim Duel.new.calls.size == 1
  claim before Duel.new(colors, first, second) {
    draws = deal.draw_patterns.calls
    (last deal.dye_strand() returned dyed and dyed == colors)
      and draws.size == 2
      and draws[0].result == first
      and draws[1].result == second
  }

  claim @matches.get(result) is some(game)
    and game.outside == outside
    and game.center == center
    and (last Duel.new returned dealt and game.duel == dealt)
    and (last next_deadline() returned deadline and game.deadline == deadline)

  // Each player is seated, and is told their end, their board and any computer's level.
  claim if outside.player() is some(id) { @players.get(id)?.status == :seated(result, :outside) }
  claim if center.player() is some(id) { @players.get(id)?.status == :seated(result, :center) }
  claim @matches.get(result) is some(game)
    and was_told(old self, self, outside.player(), [
      :started(:outside, center.level(), game.duel.view(:outside)),
    ])
    and was_told(old self, self, center.player(), [
      :started(:center, outside.level(), game.duel.view(:center)),
    ])

  claim has_yarn_to_spare(@matches.at(result).duel)
    and @matches.at(result).duel.whose_turn() == :outside
  claim not @matches.at(result).duel.is_over()
  claim not (old @matches).has(result)
  claim keeps_others(old self, self, outside.player(), center.player())
  claim every other: MatchId {
    other == result or identical(@matches.get(other), (old @matches).get(other))
  }

  @last_id += 1
  match_id = MatchId(@last_id)
  dealt = Duel.new(deal.dye_strand(), deal.draw_patterns(), deal.draw_patterns())
  game = Match { duel: dealt, outside, center, deadline: next_deadline() }
  if outside.player() is some(id) { @players.at_to_edit(id).status = :seated(match_id, :outside) }
  if center.player() is some(id) { @players.at_to_edit(id).status = :seated(match_id, :center) }
  @matches.put(match_id, game)
  @tell_person(
    edit tx,
    outside.player(),
    :started(:outside, center.level(), game.duel.view(:outside)),
  )
  @tell_person(
    edit tx,
    center.player(),
    :started(:center, outside.level(), game.duel.view(:center)),
  )
  match_id
}
