// Playing a move, and the computer's answer to it.
part of hall

pub fn Hall.move(edit self, edit tx: Tx, id: PlayerId, move: Move) {
  claim if not (old self).is_seated(id) { only_tells(old self, self, id, :not_in_a_duel) }
  claim if (old @players).get(id)?.status is some(:seated(match_id, _)) {
    touches_only(old self, self, match_id)
  }

  // The move is played as it was asked for, at the player's own end, and this is all that the two
  // are told of it. A refusal doesn't restart the clock, and the rival doesn't hear of it.
  claim if (old @players).get(id)?.status is some(:seated(match_id, end))
      and (old @matches).get(match_id) is some(game) {
    rival_end = yarn.other(end)
    rival = game.player(rival_end)
    match game.duel.after(end, move) {
      :refused(reason) => identical(@matches.get(match_id), some(game))
        and was_told(old self, self, id, [:refused(reason)])
        and was_told(old self, self, rival, [])
      :played(next) => (rival is none and not next.is_over())
        or has_moved(old self, self, match_id, end, move, next)
    }
  }

  // If that leaves the computer to move, it does so just once, from what it knew and its own board.
  claim if (old @players).get(id)?.status is some(:seated(match_id, end))
      and (old @matches).get(match_id) is some(game)
      and game.contestant(yarn.other(end)) is :computer(was)
      and game.duel.after(end, move) is :played(next)
      and not next.is_over() {
    heard = outbox_of(old self, id) + [:you_moved(move, next.view(end))]
    rival_end = yarn.other(end)
    (now, answer) = was.after(next.view(rival_end))
    next.after(rival_end, answer) is :played(last)
      and has_answered(self, match_id, rival_end, now, last)
      and outbox_of(self, id)
        == heard
          + [:rival_moved(answer, last.view(end))]
          + last_notices(last, end, :ends_met, has_plain_wait(self))
  }

  // A player is never left waiting for the computer.
  claim if (old @players).get(id)?.status is some(:seated(match_id, end))
      and (old @matches).get(match_id)?.duel.whose_turn() == end
      and @matches.get(match_id) is some(game) {
    game.player(game.duel.whose_turn()) is not none
  }

  // Every move that's played, of whatever kind, gives the rival a full clock.
  claim if (old @players).get(id)?.status is some(:seated(match_id, end))
      and (old @matches).get(match_id)?.duel.after(end, move) is some(:played(_))
      and @matches.get(match_id) is some(game) {
    last next_deadline() returned deadline and game.deadline == deadline
  }

  :seated(match_id, end) = @players.at(id).status else return @tell(edit tx, id, :not_in_a_duel)
  @take_turn(edit tx, match_id, end, move) catch reason {
    return @tell(edit tx, id, :refused(reason))
  }

  @let_computer_move(edit tx, match_id)
}

// People and the computer both move through here.
fn Hall.take_turn(edit self, edit tx: Tx, match_id: MatchId, end: End, move: Move) {
  claim touches_only(old self, self, match_id)
  claim (old @matches).get(match_id) is some(game) and match game.duel.after(end, move) {
    :refused(reason) => fails reason
      and identical(@matches.get(match_id), some(game))
      and keeps_others(old self, self, none, none)
    :played(next) => succeeds and has_moved(old self, self, match_id, end, move, next)
  }

  claim if succeeds and @matches.get(match_id) is some(game) {
    (old @matches).get(match_id) is some(was)
      and game.outside == was.outside
      and game.center == was.center
      and (last next_deadline() returned deadline and game.deadline == deadline)
  }

  // The rest follow from those, and are spelled out for the proofs about two turns in a row.
  claim if (old @matches).get(match_id) is some(was) and has_yarn_to_spare(was.duel) {
    @matches.has(match_id)
  }

  claim if (old @matches).get(match_id)?.duel.after(end, move) is some(:played(next)) {
    succeeds and is_kept(self, match_id, next)
  }

  claim if succeeds and @matches.get(match_id) is some(game) {
    was_told(old self, self, game.player(end), [:you_moved(move, game.duel.view(end))])
  }

  claim if fails { keeps_duels(old self, self) }
  claim if succeeds and @matches.get(match_id) is some(game) { not game.duel.is_over() }
  claim if succeeds and @matches.get(match_id) is some(game) {
    game.duel.whose_turn() == yarn.other(end)
  }

  @matches.at_to_edit(match_id).duel.play(end, move)
  @matches.at_to_edit(match_id).deadline = next_deadline()
  game = copy @matches.at(match_id)
  rival_end = yarn.other(end)
  @tell_person(edit tx, game.player(end), :you_moved(move, game.duel.view(end)))
  @tell_person(edit tx, game.player(rival_end), :rival_moved(move, game.duel.view(rival_end)))
  if game.duel.is_over() { @end_match(edit tx, match_id, :ends_met) }
}

// Does nothing unless it's the computer's turn. That turn is taken in the same change as the one
// that began it, so the player's next line, and the clock, never find the computer still to move.
fn Hall.let_computer_move(edit self, edit tx: Tx, match_id: MatchId) {
  proved require if @matches.get(match_id) is some(game) { not game.duel.is_over() }

  // It takes one turn, with the move that it chose from its own board.
  claim if (old @matches).get(match_id) is some(game)
      and game.contestant(game.duel.whose_turn()) is :computer(was) {
    end = game.duel.whose_turn()
    (now, answer) = was.after(game.duel.view(end))
    game.duel.after(end, answer) is :played(next)
      and game.solo_player() is some(id)
      and has_answered(self, match_id, end, now, next)
      and outbox_of(self, id)
        == outbox_of(old self, id)
          + [:rival_moved(answer, next.view(yarn.other(end)))]
          + last_notices(next, yarn.other(end), :ends_met, has_plain_wait(self))
  } else {
    identical(self, old self) and next_deadline never called
  }

  claim if (old @matches).has(match_id) { touches_only(old self, self, match_id) }
  claim if (old @matches).get(match_id) is some(was) and has_yarn_to_spare(was.duel) {
    @matches.has(match_id)
  }

  // It's then a person's turn, and everyone has the seat that they had.
  claim if @matches.get(match_id) is some(game) {
    game.player(game.duel.whose_turn()) is not none
      and (old @matches).get(match_id) is some(was)
      and every end: End {
        game.player(end) == was.player(end)
          and game.contestant(end).level() == was.contestant(end).level()
      }
  }

  claim if (old @matches).get(match_id) is some(was)
      and was.player(was.duel.whose_turn()) is none
      and @matches.get(match_id) is some(game) {
    last next_deadline() returned deadline and game.deadline == deadline
  }

  game = @matches.get(match_id) else return  // The player's move may have ended the duel.
  end = game.duel.whose_turn()
  if game.player(end) is not none { return }
  move = @matches.at_to_edit(match_id).ask_computer(end)
  @take_turn(edit tx, match_id, end, move) catch _ {
    panic("the computer chooses only moves that are allowed")
  }
}

// The one place where a computer is shown anything.
fn Match.ask_computer(edit self, end: End) -> Move {
  proved require not @duel.is_over() and @duel.whose_turn() == end

  // Its move, and all that it remembers, follow from what it knew and from its own board.
  claim (old self).contestant(end) is :computer(was)
    and @contestant(end) is :computer(now)
    and (now, result) == was.after((old @duel).view(end))
  claim identical(@duel, old @duel) and @deadline == old @deadline
  claim @contestant(yarn.other(end)) == (old self).contestant(yarn.other(end))

  // The move won't be refused.
  claim @duel.after(end, result) is :played(_) by {
    duel.view_knows_the_rules(@duel, end, result)  // The computer goes by what its board allows.
  }

  view = @duel.view(end)
  edit contestant = if end == :outside { @outside } else { @center }
  if edit contestant is :computer(rival) { return rival.choose(view) }
  panic("that end is a person's")
}
