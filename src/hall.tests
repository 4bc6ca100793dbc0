// These call the hall directly, for orders of events that a scene can't arrange.
import tasks

// Returns the player at the outside, the one at the center, and their match.
fn Hall.pair_two(edit self, edit tx: Tx) -> (PlayerId, PlayerId, MatchId) {
  players = [@enter(), @enter()]
  for id in players { @play(edit tx, id, "") }
  for id in players { _ = @take_notices(id) }
  :seated(match_id, _) = @players.at(players[0]).place else panic("they weren't paired")
  (players[0], players[1], match_id)
}

test "a move that lands after a duel was found to be overdue doesn't cost the rival the duel" {
  var hall = Hall {}, tx = Tx.for_test()
  (ann, bob, match_id) = hall.pair_two(edit tx)
  _ = tasks.sleep(5m)
  now = Clock.monotonic()
  expect hall.matches.at(match_id).is_overdue(now)

  hall.move(edit tx, ann, :wind(1))
  hall.call_time(edit tx, match_id, now)
  expect hall.take_notices(bob) is [:rival_moved(_, _)]
  expect hall.is_seated(bob)
}

test "a duel ends once, even if the clock or a second cleanup comes after a hang-up" {
  var hall = Hall {}, tx = Tx.for_test()
  (ann, bob, match_id) = hall.pair_two(edit tx)
  _ = tasks.sleep(5m)
  hall.leave(edit tx, bob)
  hall.call_time(edit tx, match_id, Clock.monotonic())
  hall.leave(edit tx, bob)
  expect hall.take_notices(ann) is [:ended(:outside, :left, Outcome { winner: :outside, .. })]

  hall.leave(edit tx, ann)
  expect hall.players.is_empty() and hall.matches.is_empty() and hall.waiting.is_empty()
}
