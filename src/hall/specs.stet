// The terms that the hall's claims are written in. They're never run, and they keep their own
// copies of the rules' numbers, so that a slip in the code can't change a claim along with it.
part of hall

// What a change leaves alone.

// Nothing has changed for anyone but these two, who may be the same player, or the computer.
spec fn keeps_others(before: Hall, after: Hall, first: PlayerId?, second: PlayerId?) -> Bool {
  every other: PlayerId {
    first == other
      or second == other
      or identical(after.players.get(other), before.players.get(other))
  }
}

// No duel has begun, ended or changed, and nor has its clock.
spec fn keeps_duels(before: Hall, after: Hall) -> Bool {
  every match_id: MatchId {
    identical(after.matches.get(match_id), before.matches.get(match_id))
  }
}

// A duel may have begun, but those that were under way carry on as they were.
spec fn keeps_duels_under_way(before: Hall, after: Hall) -> Bool {
  every match_id: MatchId {
    if before.matches.has(match_id) {
      identical(after.matches.get(match_id), before.matches.get(match_id))
    }
  }
}

// Nothing has changed for any other duel, or for anyone who isn't in this one.
spec fn touches_only(before: Hall, after: Hall, match_id: MatchId) -> Bool {
  game = before.matches.get(match_id) else return false
  (every other: MatchId {
    other == match_id or identical(after.matches.get(other), before.matches.get(other))
  }) and keeps_others(before, after, game.player(:outside), game.player(:center))
}

// Nothing has changed, apart from this player's outbox and their count of remarks.
spec fn touches_outbox_only(before: Hall, after: Hall, id: PlayerId) -> Bool {
  keeps_duels(before, after)
    and keeps_others(before, after, id, id)
    and after.players.get(id)?.status == before.players.get(id)?.status
}

// What players are told.

spec fn outbox_of(hall: Hall, id: PlayerId) -> [Notice] { hall.players.get(id)?.outbox else [] }

spec fn remarks_heard_by(hall: Hall, id: PlayerId) -> Int {
  hall.players.get(id)?.remarks_heard else 0
}

// The player's outbox has gained just these notices. The computer, which has no id, has no outbox.
spec fn was_told(before: Hall, after: Hall, who: PlayerId?, notices: [Notice]) -> Bool {
  id = who else return true
  before.players.get(id) is some(was)
    and after.players.get(id) is some(player)
    and player.outbox == was.outbox + notices
}

// The player has been told this, and nothing else has happened.
spec fn only_tells(before: Hall, after: Hall, id: PlayerId, notice: Notice) -> Bool {
  touches_outbox_only(before, after, id)
    and was_told(before, after, id, [notice])
    and remarks_heard_by(after, id) == match notice {
      :rival_said(_) => remarks_heard_by(before, id) + 1
      :started(_, _, _) | :you_moved(_, _) | :rival_moved(_, _) => 0
      else => remarks_heard_by(before, id)
    }
}

spec data Seat { duel: Duel, end: End }

spec fn seat_of(hall: Hall, id: PlayerId) -> Seat? {
  :seated(match_id, end) = (try hall.players.get(id)).status else return none
  Seat { duel: (try hall.matches.get(match_id)).duel, end }
}

// A board has to be the present one of the player's own end, in their own duel. An outcome has to
// be that duel's, which has none until it's over. A remark is heard only in a duel, and at most ten
// of a rival's in a turn. The other notices hold no yarn and no patterns.
spec fn may_hear(hall: Hall, id: PlayerId, notice: Notice) -> Bool {
  seat = seat_of(hall, id)
  match notice {
    :started(told_end, _, view) =>
      seat is some(Seat { duel, end }) and told_end == end and view == duel.view(end)
    :you_moved(_, view) | :rival_moved(_, view) | :looked(view) =>
      seat is some(Seat { duel, end }) and view == duel.view(end)
    :ended(told_end, _, outcome) =>
      seat is some(Seat { duel, end }) and told_end == end and duel.outcome() == outcome
    :you_said(_) => seat is not none
    :rival_said(_) => seat is not none and remarks_heard_by(hall, id) < 10
    :computer_does_not_chat | :not_passed_on | :said_enough => true
    :waiting | :someone_is_waiting | :refused(_) | :not_in_a_duel | :already_in_a_duel => true
  }
}

// What comes of a move.

// The match now has this duel, or has gone if the duel is over.
spec fn is_kept(hall: Hall, match_id: MatchId, next: Duel) -> Bool {
  if next.is_over() {
    not hall.matches.has(match_id)
  } else {
    hall.matches.get(match_id)?.duel == next
  }
}

// A move at `end` has led to `next`. Each player is told just the move, their board and any ending.
spec fn has_moved(
  before: Hall,
  after: Hall,
  match_id: MatchId,
  end: End,
  move: Move,
  next: Duel,
) -> Bool {
  game = before.matches.get(match_id) else return false
  rival_end = yarn.other(end)
  mine = [Notice.you_moved(move, next.view(end))]
    + last_notices(next, end, :ends_met, hears_of_waiting(before, game, end))
  theirs = [Notice.rival_moved(move, next.view(rival_end))]
    + last_notices(next, rival_end, :ends_met, hears_of_waiting(before, game, rival_end))
  is_kept(after, match_id, next)
    and was_told(before, after, game.player(end), mine)
    and was_told(before, after, game.player(rival_end), theirs)
}

// The computer at `end` has made a move that led to `next`, and is now `rival`.
spec fn has_answered(
  after: Hall,
  match_id: MatchId,
  end: End,
  rival: Computer,
  next: Duel,
) -> Bool {
  is_kept(after, match_id, next)
    and (next.is_over() or after.matches.get(match_id)?.contestant(end) == :computer(rival))
}

// How a duel ends.

// Someone is waiting who gave `play` no word.
spec fn has_plain_wait(hall: Hall) -> Bool { hall.waiting.has("") }

// Only a solo player is told of someone who is waiting, and never of someone who gave a word.
spec fn hears_of_waiting(hall: Hall, game: Match, end: End) -> Bool {
  game.player(yarn.other(end)) is none and has_plain_wait(hall)
}

// What the player at `end` hears if the duel is over.
spec fn last_notices(last: Duel, end: End, ending: Ending, mentions_waiting: Bool) -> [Notice] {
  outcome = last.outcome() else return []
  verdict: Notice = :ended(end, ending, outcome)
  if mentions_waiting { [verdict, :someone_is_waiting] } else { [verdict] }
}

// Any player at `end` is back in the lobby, and the last that they've heard is how the duel ended
// and who won. A solo player may also have been told that someone is waiting.
spec fn has_heard_verdict(
  before: Hall,
  after: Hall,
  game: Match,
  end: End,
  ending: Ending,
  winner: End,
) -> Bool {
  id = game.player(end) else return true
  after.players.get(id) is some(player)
    and player.status == :lobby
    and player.outbox.get(player.outbox.size - 1 - Int(hears_of_waiting(before, game, end)))
      is some(:ended(told_end, how, outcome))
    and told_end == end
    and how == ending
    and outcome.winner == winner
}

// The duel has gone, and its players have been told that the knitter at `loser` has lost.
spec fn has_forfeited(
  before: Hall,
  after: Hall,
  match_id: MatchId,
  loser: End,
  ending: Ending,
) -> Bool {
  game = before.matches.get(match_id) else return false
  winner = yarn.other(loser)
  touches_only(before, after, match_id)
    and not after.matches.has(match_id)
    and has_heard_verdict(before, after, game, winner, ending, winner)
    and (ending == :left or has_heard_verdict(before, after, game, loser, ending, winner))
}
