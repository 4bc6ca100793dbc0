// The half hour for which a connection may be silent outside a duel.
import server/scenarios { checkpoint, close, send_sigterm, wait, write_bytes }
import ./clients { connect, play_to_last_move, receive, send, start_duel, type_line, with_server }
import ./expected { goodbye, not_a_command, not_in_a_duel, paired, verdict_end, waiting, your_turn }

const quiet_goodbye = "You've been quiet for a long time. Goodbye.\n"

// Waits until the half hour that began at `since` is almost over, and then until it's just over.
fn expect_closed_half_an_hour_after(since: scenarios.Checkpoint, player: Str) {
  wait(29m + 50s - Duration.from_ms(checkpoint().at - since.at))
  before = write_bytes(player, "", 1s)
  expect before.bytes() == "" and not before.is_closed()
  wait(15s)
  after = write_bytes(player, "", 1s)
  expect after.bytes() == quiet_goodbye and after.is_closed()
}

test "half an hour of silence closes a connection, but never during a duel" with scenarios {
  with_server(() => {
    connect(["ann", "bob", "cat"])
    expect send("ann", "play\n") == waiting
    wait(29m)
    expect send("bob", "play\n").contains(paired)
    expect receive("ann").contains(paired)
    wait(4m)
    expect send("ann", "wind 1\n").starts_with("You wind off")
    expect receive("cat") == quiet_goodbye
  })
}

test "a player who never finishes a line still hears the duel, and is closed later" with scenarios {
  with_server(() => {
    start_duel()
    expect send("bob", "x".repeat(each(10, 1000))) == ""
    expect send("ann", "wind 1\n").starts_with("You wind off")
    expect receive("bob").contains("Your turn")
    wait(5m)
    expect receive("bob").starts_with("\nYou are out of time.")
    wait(30m)
    expect receive("bob") == quiet_goodbye
  })
}

test "a player who waited long for a duel has half an hour after it" with scenarios {
  with_server(() => {
    connect(["ann", "cat"])
    expect send("ann", "play wool\n") == waiting
    start = checkpoint()
    expect send("cat", "play silk\n") == waiting
    wait(28m + 20s)
    expect send("bob", "play wool\n").contains(paired)
    expect_closed_half_an_hour_after(start, "cat")
    wait(42s)

    end = checkpoint()
    _ = send("bob", "resign\n")
    expect receive("ann").ends_with("You win by forfeit{verdict_end}")
    expect_closed_half_an_hour_after(end, "ann")
  })
}

// Ann says nothing from her `play` on, apart from lines that she never finishes.
test "however a duel ends, the half hour runs from then or from any later byte" with scenarios {
  set_time_limit(120s)
  ending = each("resign\n", "quit\n", "wind 6\n", "")
  during = each("", "wi", "x".repeat(1000))
  later = each("", "x")
  with_server(() => {
    connect(["ann"])
    expect send("ann", "play\n") == waiting
    wait(28m)
    expect send("bob", "play\n").contains(paired)
    if ending == "wind 6\n" { play_to_last_move() }
    _ = send("ann", during)
    wait(if ending == "" { 299s } else { 4m })
    var since = checkpoint()
    _ = send("bob", ending)
    wait(1s)
    expect receive("ann").ends_with(verdict_end)
    if later != "" {
      wait(10m)
      since = checkpoint()
      expect send("ann", later) == ""
    }

    expect_closed_half_an_hour_after(since, "ann")
  })
}

test "each solo duel starts the half hour afresh too" with scenarios {
  with_server(() => {
    for _ in 0..2 {
      expect send("ann", "solo\n").ends_with(your_turn)
      wait(5m)
      expect receive("ann").ends_with(verdict_end)
    }

    expect_closed_half_an_hour_after(checkpoint(), "ann")
  })
}

test "the half hour runs from a whole line that ends a duel, or that comes after one"
    with scenarios {
  later = each("", "look\n", "\n", "play\n", "x".repeat(1000))
  with_server(() => {
    expect send("ann", "solo\n").ends_with(your_turn)
    var since = checkpoint()
    expect send("ann", "resign\n").ends_with(verdict_end)
    if later != "" {
      wait(10m)
      since = checkpoint()
      _ = send("ann", later)
    }

    expect_closed_half_an_hour_after(since, "ann")
  })
}

test "after a duel, lines are read, a hang-up is noticed and a shutdown is prompt, as before one"
    with scenarios {
  with_server(() => {
    start_duel()
    _ = type_line(0, "resign")
    for size in 255..=259 {
      expect send("ann", "look".pad_end(size)) == "" and send("ann", "\r") == ""
      expect send("ann", "\n") == if size <= 256 { not_in_a_duel } else { not_a_command }
    }

    expect send("ann", "look\npl") == not_in_a_duel
    expect send("ann", "ay\n") == waiting
    close("ann")
    wait(1s)
    expect send("bob", "play\n") == waiting

    since = checkpoint()
    send_sigterm()
    expect checkpoint().at - since.at < 1000
    expect receive("bob") == goodbye
  })
}
