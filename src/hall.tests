// These call the hall directly, for orders of events that a scene can't arrange.
import tasks

// Returns the player at the outside, the one at the center, and their match.
fn Hall.pair_two(edit self, edit tx: Tx) -> (PlayerId, PlayerId, MatchId) {
  players = [@enter(), @enter()]
  for id in players { @play(edit tx, id, "") }
  for id in players { _ = @take_notices(id) }
  :seated(match_id, _) = @players.at(players[0]).status else panic("they weren't paired")
  (players[0], players[1], match_id)
}

test "a move that lands after a duel was found to be overdue doesn't cost the rival the duel" {
  var hall = Hall {}, tx = Tx.for_test()
  (ann, bob, match_id) = hall.pair_two(edit tx)
  _ = tasks.sleep(5m)
  now = Clock.monotonic()
  expect hall.matches.at(match_id).is_overdue(now)

  hall.move(edit tx, ann, :wind(1))
  hall.call_time(edit tx, match_id, now)
  expect hall.take_notices(bob) is [:rival_moved(_, _)]
  expect hall.is_seated(bob)
}

test "a duel ends once, even if the clock or a second cleanup comes after a hang-up" {
  var hall = Hall {}, tx = Tx.for_test()
  (ann, bob, match_id) = hall.pair_two(edit tx)
  _ = tasks.sleep(5m)
  hall.leave(edit tx, bob)
  hall.call_time(edit tx, match_id, Clock.monotonic())
  hall.leave(edit tx, bob)
  expect hall.take_notices(ann) is [:ended(:outside, :left, Outcome { winner: :outside, .. })]

  hall.leave(edit tx, ann)
  expect hall.players.is_empty() and hall.matches.is_empty() and hall.waiting.is_empty()
}

test "nothing is kept of a solo duel once its player has hung up" {
  var hall = Hall {}, tx = Tx.for_test()
  ann = hall.enter()
  hall.solo(edit tx, ann, each(Level.all), each(End.all))
  hall.move(edit tx, ann, :wind(2))
  expect hall.players.keys() == [ann] and hall.matches.size() == 1

  hall.leave(edit tx, ann)
  expect hall.players.is_empty() and hall.matches.is_empty() and hall.waiting.is_empty()
}

type Chair = Int where 0 <= it <= 3

type Step =
  | play(has_word: Bool)
  | solo(Level, End)
  | move(Move)
  | race(turns: u8)  // Everyone winds off all that they can, so that some duels reach their end.
  | say(times: u8, is_listening: Bool)
  | look
  | resign
  | reconnect
  | stall

// A hall with four players in it, and how many remarks each has read in this turn.
data Room { hall: Hall, ids: List<PlayerId>, remarks_read: [Int; 4] = [0; 4] }

// The first two players begin in a duel.
fn Room.new(edit tx: Tx) -> Room {
  var hall = Hall {}
  ids = List.filled_by(4, _ => hall.enter())
  for id in ids[..2] { hall.play(edit tx, id, "") }
  Room { hall, ids }
}

// Nothing else takes a player's notices, so every remark is counted. This goes by what they're
// told, and not by the hall's own count.
fn Room.read_notices(edit self, chair: Chair) {
  for notice in @hall.take_notices(@ids[chair]) {
    match notice {
      :rival_said(_) => @remarks_read[chair] += 1
      :started(_, _, _) | :you_moved(_, _) | :rival_moved(_, _) => @remarks_read[chair] = 0
      else => {}
    }

    expect @remarks_read[chair] <= 10
  }
}

// Takes a step for one player. As their connection does, they read their notices first.
fn Room.take_step(edit self, edit tx: Tx, chair: Chair, step: Step) {
  id = @ids[chair]
  @read_notices(chair)
  match step {
    :play(has_word) => @hall.play(edit tx, id, if has_word { "wool" } else { "" })
    :solo(level, end) => @hall.solo(edit tx, id, level, end)
    :move(move) => @hall.move(edit tx, id, move)
    :race(turns) => for _ in 0..turns % 20 {
      for racer in 0..4 {
        for length in [6, 1] { @take_step(edit tx, racer, :move(:wind(length))) }
      }
    }
    :say(times, is_listening) => for _ in 0..times % 20 {
      @read_notices(chair)
      @hall.say(edit tx, id, "hello", is_listening)
    }
    :look => @hall.look(edit tx, id)
    :resign => @hall.resign(edit tx, id)
    :reconnect => {
      @hall.leave(edit tx, id)
      @ids[chair] = @hall.enter()
    }
    :stall => {
      _ = tasks.sleep(3m)
      for match_id in @hall.matches.keys() { @hall.call_time(edit tx, match_id, Clock.monotonic()) }
    }
  }
}

// The proofs are about calls that return, and say nothing of how much the hall holds.
test "whatever four players do, the hall doesn't panic or pile anything up" (
  steps: List<(Chair, Step)>,
) {
  var tx = Tx.for_test(), room = Room(edit tx)
  for (chair, step) in steps {
    room.take_step(edit tx, chair, step)
    expect not room.hall.matches.any((_, game) => game.duel.is_over())
    expect not room.hall.matches.any((_, game) => game.player(game.duel.whose_turn()) is none)

    // The most is waiting, the start, the rival's move and the ending. Against the computer, it's
    // the start or the player's own move, the computer's, the ending and that someone is waiting.
    // Remarks are on top of those. An unread outbox can span the rival's move, and so have more
    // than a turn's ten, but none joins it once it holds 16 notices.
    expect not room.hall.players.any((_, player) => {
      remarks = player.outbox.count(notice => notice is :rival_said(_))
      remarks > 16 or player.outbox.size - remarks > 4
    })
  }

  for id in room.ids { room.hall.leave(edit tx, id) }
  expect room.hall.players.is_empty() and room.hall.matches.is_empty()
  expect room.hall.waiting.is_empty()
}

// Everyone keeps up here, so it's the limit of ten that stops a talker, and not a full outbox.
test "whatever four players do, nobody hears over ten remarks in a turn" (
  steps: List<(Chair, Step)>,
) {
  var tx = Tx.for_test(), room = Room(edit tx)
  for (chair, step) in steps {
    room.take_step(edit tx, chair, step)
    for reader in 0..4 { room.read_notices(reader) }
  }
}
