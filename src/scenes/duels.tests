// Moves, forfeits and the clock, in a duel between people.
import tasks
import server/scenarios { close, wait, write_bytes }
import ./clients { receive, send, start_duel, type_line, with_server }
import ./expected {
  bad_wind, finish_first, not_in_a_duel, paired, rivals_turn, verdict_end, waiting,
}
import ./transcripts { strand_in }

test "a rival is told of each move, but not of its colors or of a refusal" with scenarios {
  with_server(() => {
    start_duel()
    expect send("bob", "wind 2\n") == rivals_turn
    expect send("ann", "wind 7\n") == bad_wind
    expect send("ann", "play\n") == finish_first
    expect receive("bob") == ""

    expect send("ann", "knit hat\n").starts_with("You knit a row of your hat.\n")
    expect receive("bob").starts_with(
      "\nYour rival knits a row of their hat.\nYou 0, rival 0. 176 stitches in the ball."
    )
    expect send("bob", "wind 2\n").starts_with("You wind off 2 stitches.\n")
    expect receive("ann").starts_with("\nYour rival winds off 2 stitches.\n")
    expect send("ann", "unravel\n").starts_with("You unravel 1 piece.\n")
    expect send("ann", "look\n").starts_with("You 0, rival 0. 178 stitches in the ball. 2 unravels")
  })
}

test "resigning, quitting or hanging up gives the rival the duel" with scenarios {
  with_server(() => {
    start_duel()
    how = each("resign\n", "quit\n", "")
    if how == "" { close("bob") } else { _ = send("bob", how) }
    heard = receive("ann")
    expect heard.starts_with(
      if how == "resign\n" { "\nYour rival resigns." } else { "\nYour rival has left." }
    )
    expect heard.contains("0 in garments + 0 in waste + 180 in the ball = 180 stitches")
    expect heard.contains("You win by forfeit!")
    expect send("ann", "wind 1\n") == not_in_a_duel
    expect send("ann", "play\n") == waiting
  })
}

test "a player who quits a duel hears just the goodbye, and their rival the verdict"
    with scenarios {
  with_server(() => {
    start_duel()
    reply = write_bytes("ann", "quit\n", 1s)
    expect reply.bytes() == "Goodbye.\n" and reply.is_closed()
    heard = receive("bob")
    expect heard.starts_with("\nYour rival has left.") and strand_in(heard).size == 180
    expect heard.ends_with("\nYou 0, rival 0. You win by forfeit{verdict_end}")
  })
}

test "when both resign at once, exactly one wins" with scenarios {
  with_server(() => {
    start_duel()
    names = ["ann", "bob"]
    heard = simulate(only: [], () => tasks.map(names, name => send(name, "wind 1\nresign\n")))
    all_heard = List.filled_by(2, i => heard[i] + receive(names[i]))
    results =
      all_heard.map(text => (text.count("You win by forfeit!"), text.count("Your rival wins")))
    expect results.sorted() == [(0, 1), (1, 0)]
  })
}

test "a rival who stops reading holds up nobody, and forfeits" with scenarios {
  with_server(() => {
    start_duel()
    _ = write_bytes("bob", "rules\n".repeat(500), 0s)  // far more replies than a socket holds
    wait(1s)
    expect send("ann", "wind 1\n").starts_with("You wind off")
    wait(2m)
    heard = receive("ann")
    expect heard.starts_with("\nYour rival has left.") and heard.contains("You win by forfeit!")
  })
}

test "duels that end in different ways leave the one beside them alone" with scenarios {
  with_server(() => {
    for table in 0..4 {
      for end in ["outside", "center"] { _ = send("{end}-{table}", "play {table}\n") }
      expect receive("outside-{table}").contains(paired)
    }

    wait(1m)
    _ = send("outside-3", "wind 1\n")
    board = send("outside-3", "look\n")
    _ = simulate(only: [], () => tasks.map_index(2, table => {
      send("center-{table}", if table == 0 { "resign\n" } else { "quit\n" })
    }))

    wait(4m)

    endings = ["Your rival resigns.", "Your rival has left.", "You are out of time."]
    for table, ending in endings {
      heard = receive("outside-{table}")
      expect heard.starts_with("\n{ending}") and heard.count("by forfeit!") == 1
    }

    expect send("outside-3", "look\n") == board
  })
}

test "a turn may take five minutes, and only a move restarts the clock" with scenarios {
  with_server(() => {
    start_duel()
    wait(290s)
    expect send("ann", "wind 1\n").starts_with("You wind off")
    expect receive("bob").contains("Your turn")
    wait(290s)
    expect send("bob", "look\nwind 9\nhelp\n").contains("Your turn")
    expect receive("ann") == ""
    wait(10s)
    expect receive("bob").starts_with("\nYou are out of time.")
    heard = receive("ann")
    expect heard.starts_with("\nYour rival is out of time.")
    expect heard.contains("You win by forfeit!")
  })
}

test "every kind of move gives the rival five minutes, and nothing else buys time" with scenarios {
  move = each("knit hat", "wind 1", "unravel")
  with_server(() => {
    start_duel()
    for player in 0..2 { _ = type_line(player, "wind 1") }
    wait(2m)
    expect type_line(0, move).heard[1].contains("Your turn")
    wait(295s)
    _ = send("bob", "play\nplay wool\nlook\nunravel 9\ncolor on\nrules\nhelp\npurl\n\n")
    expect send("ann", "wind 1\n") == rivals_turn
    wait(7s)
    expect receive("ann").starts_with("\nYour rival is out of time.")
  })
}
