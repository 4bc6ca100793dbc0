// These call the hall directly, since a scene can't hold up just one player's connection.
import net
import server/scenarios

test "remarks don't pile up for a player who takes no notices, and never crowd out a move" {
  var hall = Hall {}, tx = Tx.for_test()
  (ann, bob, _) = hall.pair_two(edit tx)
  for number in 0..100 {
    if number == 10 {
      hall.move(edit tx, ann, :wind(1))
      _ = hall.take_notices(ann)
    }

    hall.say(edit tx, ann, "{number}", is_listening: true)
    reply: Notice = if number < 15 { :you_said("{number}") } else { :not_passed_on }
    expect hall.take_notices(ann) == [reply]
  }

  hall.move(edit tx, bob, :wind(1))
  hall.move(edit tx, ann, :wind(1))
  heard = hall.take_notices(bob)
  expect heard[..10] + heard[11..16] == List.filled_by(15, number => Notice.rival_said("{number}"))
  expect heard[10] is :rival_moved(_, _)
  expect heard[16..] is [:you_moved(_, _), :rival_moved(_, _)]
}

test "a remark that's refused doesn't count, and a rival who isn't listening is mentioned first" {
  var hall = Hall {}, tx = Tx.for_test()
  (ann, _, _) = hall.pair_two(edit tx)
  for number in 0..12 {
    hall.say(edit tx, ann, "lost", is_listening: false)
    hall.say(edit tx, ann, "hello", is_listening: true)
    reply: Notice = if number < 10 { :you_said("hello") } else { :said_enough }
    expect hall.take_notices(ann) == [:not_passed_on, reply]
  }
}

// Bob's socket has room, and his connection gets to his outbox only after `delay`.
test "a burst of remarks waits a tenth of a second for a rival whose connection is busy"
    with scenarios {
  (delay, passed) = each((90ms, 20), (1m, 15))
  with Shared = new(), PlayerSockets = player_sockets.new() {
    (ann, bob, _) = shared_state.change(Shared, (state, tx) => state.pair_two(edit tx))
    _server = net.listen("127.0.0.1", 8090)
    socket = net.connect("127.0.0.1", 8090)
    PlayerSockets.add(bob, socket.id())

    (took, heard) = tasks.all(
      () => {
        start = Clock.monotonic()
        for _ in 0..10 { say(ann, "hello") }
        shared_state.change(Shared, (state, tx) => state.move(edit tx, ann, :wind(1)))
        for _ in 0..10 { say(ann, "hello") }
        Clock.monotonic() - start
      },
      () => {
        _ = tasks.sleep(delay)
        shared_state.change(Shared, (state, _) => state.take_notices(bob))
      },
    )

    replies = shared_state.change(Shared, (state, _) => state.take_notices(ann))
    expect replies.count(reply => reply is :you_said(_)) == passed
    expect replies.count(reply => reply is :not_passed_on) == 20 - passed
    expect took <= 500ms  // for five refusals at most

    rest = shared_state.change(Shared, (state, _) => state.take_notices(bob))
    expect (heard + rest).count(notice => notice is :rival_said(_)) == passed
  }
}
