// What players hear when the server is stopped, and how long it takes to stop.
import tasks
import server/scenarios { checkpoint, send_sigterm, wait, write_bytes }
import ./clients {
  connect, last_words, play_to_last_move, read_all, receive, send, start_duel,
  start_duel_with_silent_ann, with_server,
}
import ./expected {
  goodbye, not_a_command, not_in_a_duel, not_passed_on, verdict_end, waiting, your_turn,
}

// Begins a shutdown, acts once `delay` has passed, and waits for the server to exit. Returns what
// `act` heard.
fn during_shutdown(delay: Duration, act: fn() -> Text) -> Text {
  (heard, _) = tasks.all(
    () => {
      wait(delay)
      act()
    },
    () => send_sigterm(),
  )

  heard
}

test "a shutdown doesn't wait for a waiting player, and tells them" with scenarios {
  with_server(() => {
    connect(["ann"])
    expect send("ann", "play\n") == waiting
    since = checkpoint()
    send_sigterm()
    expect since.exit_codes() == [0]
    elapsed_ms = checkpoint().at - since.at
    expect elapsed_ms < 1000
    expect receive("ann") == goodbye
  })
}

test "a shutdown in a solo duel says goodbye and names no winner" with scenarios {
  with_server(() => {
    connect(["ann"])
    expect send("ann", "solo\nwind 1\n").ends_with(your_turn)
    send_sigterm()
    expect receive("ann") == goodbye
  })
}

test "a player who is sent away by a shutdown doesn't forfeit" with scenarios {
  with_server(() => {
    start_duel()
    for player in ["ann", "bob"] { expect send(player, "wi") == "" }
    expect during_shutdown(300ms, () => send("bob", "nd 1\n")) == goodbye
    expect receive("ann") == goodbye
  })
}

// What a player has sent when the shutdown begins, and what they send during it.
const habits: List<(Text, Text)> = [
  ("", ""),
  ("", "wind 1\n"),
  ("wi", ""),
  ("wi", "nd 1\n"),
  ("x".repeat(1000), "\n"),
  ("rules\n".repeat(200), ""),  // more replies than a socket holds
]

test "a shutdown says goodbye and names no winner, whatever both players are doing" with scenarios {
  set_time_limit(120s)
  players = [("ann", each(habits), 300ms), ("bob", each(habits), each(100ms, 600ms))]
  with_server(() => {
    start_duel()
    for (name, (before, _), _) in players { _ = write_bytes(name, before, 0s) }
    wait(1s)
    (_, heard) = tasks.all(
      () => send_sigterm(),
      () => {
        tasks.map(players, ((name, (_, during), delay)) => {
          wait(delay)
          last_words(name, during)
        })
      },
    )

    for text in heard {
      expect not text.contains("The whole strand")  // as every outcome does
      expect text.ends_with(goodbye)
    }
  })
}

test "a remark during a shutdown is refused, and not silently lost" with scenarios {
  with_server(() => {
    start_duel()
    expect send("bob", "say by") == ""
    expect during_shutdown(300ms, () => send("bob", "e\n")) == not_passed_on + goodbye
    expect receive("ann") == goodbye
  })
}

test "a half-typed `look` is answered in a shutdown, but a move and the lines after it aren't"
    with scenarios {
  (before, during) = each(("lo", "ok\n"), ("wind", " 1\nlook\n"))
  with_server(() => {
    start_duel()
    board = send("ann", "look\n")
    expect send("ann", before) == ""
    since = checkpoint()
    heard = during_shutdown(500ms, () => last_words("ann", during))
    expect heard == if before == "lo" { board + goodbye } else { goodbye }
    expect receive("bob") == goodbye
    expect since.exit_codes() == [0]
  })
}

test "a line that would end the duel gets just the goodbye, once a shutdown has begun"
    with scenarios {
  (before, during) = each(("wind", " 6\n"), ("res", "ign\n"))
  with_server(() => {
    start_duel()
    play_to_last_move()
    expect send("bob", before) == ""
    expect during_shutdown(500ms, () => last_words("bob", during)) == goodbye
    expect receive("ann") == goodbye
  })
}

test "no line starts a duel or moves one on during a shutdown, wherever its player is"
    with scenarios {
  name = each("ann", "bob", "solo", "waiting", "lobby")
  line = each("wind 1", "wind 9", "knit hat", "unravel", "resign", "play", "play wool", "solo")
  with_server(() => {
    start_duel()
    _ = send("solo", "solo\n")
    _ = send("waiting", "play wool\n")
    _ = send("lobby", "solo\nresign\n")
    expect send(name, line) == ""
    expect during_shutdown(500ms, () => last_words(name, "\n")) == goodbye
    for other in ["ann", "bob", "solo", "waiting", "lobby"] {
      expect other == name or receive(other) == goodbye
    }
  })
}

test "time isn't called during a shutdown" with scenarios {
  with_server(() => {
    start_duel()
    expect send(each("ann", "bob"), "wi") == ""  // The shutdown waits for the rest.
    wait(297s)
    send_sigterm()
    expect receive("ann") == goodbye and receive("bob") == goodbye
  })
}

test "both hear the verdict of a duel that ended just before a shutdown" with scenarios {
  with_server(() => {
    start_duel()
    play_to_last_move()
    bob_heard = send("bob", "wind 6\n")
    expect bob_heard.ends_with("You win, since a tie goes to the center{verdict_end}")
    send_sigterm()
    expect receive("ann")
      .ends_with("Your rival wins, since a tie goes to the center{verdict_end}{goodbye}")
  })
}

// With `only: []` there are no faults, and just the order of the server's tasks changes.
test "whenever a shutdown comes as a duel ends, both hear the verdict or neither does"
    with scenarios {
  set_time_limit(120s)
  line = each("wind 6\n", "resign\n")
  typed = each("", "wi", "say hi\n")
  with_server(() => {
    start_duel()
    play_to_last_move()
    (_, heard) = simulate(
      only: [],
      () => tasks.all(
        () => send_sigterm(),
        () => tasks.map([("ann", typed), ("bob", line)], ((name, text)) => last_words(name, text)),
      ),
    )

    expect heard[0].contains(verdict_end) == heard[1].contains(verdict_end)
    expect heard.all(text => text.ends_with(goodbye))
  })
}

// Ann's replies come close to filling her socket, or more than fill it. So her connection is held
// up in a reply, in the news of Bob's move, in the verdict or not at all.
test "a player who is behind in reading hears the verdict ahead of any goodbye" with scenarios {
  set_time_limit(120s)
  size = each(63_000, 64_000, 64_500, 65_000, 65_250, 65_500, 66_000, 100_000)
  last_line = each("", "wi", "wind 1\n", "quit\n")
  with_server(() => {
    ann = start_duel_with_silent_ann()
    _ = Net.write(ann, "wind 1\n")
    _ = read_all(ann)
    _ = Net.write(ann, "x\n".repeat(size / not_a_command.size))
    wait(1s)
    _ = send("bob", "wind 1\n")
    expect send("bob", "resign\n").ends_with(verdict_end)
    _ = Net.write(ann, last_line)
    start = during_shutdown(500ms, () => read_all(ann))
    heard = (start + read_all(ann)).replace(not_a_command, "").replace(not_in_a_duel, "")
    expect heard.ends_with(verdict_end + if last_line == "quit\n" { "Goodbye.\n" } else { goodbye })
  })
}
