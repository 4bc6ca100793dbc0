// Who is paired with whom.
import tasks
import server/scenarios { close, wait }
import ./clients { connect, receive, send, start_duel, with_server }
import ./expected { paired, waiting }

test "players are paired by the word that they give" with scenarios {
  with_server(() => {
    connect(["ann", "bob", "cat", "dan"])
    expect send("ann", "play wool\n") == waiting
    expect send("bob", "play\n") == waiting
    expect send("cat", "PLAY Wool\r\n").contains(paired)
    expect receive("ann").contains(paired)
    expect receive("bob") == ""
    expect send("dan", "play\n").contains(paired)
    expect receive("bob").contains(paired)
  })
}

test "only the case of a word's ASCII letters is ignored" with scenarios {
  with_server(() => {
    connect(["ann", "bob", "cat"])
    expect send("ann", "play été\n") == waiting
    expect send("bob", "play ÉTÉ\n") == waiting
    expect send("cat", "play éTé\n").contains("{paired} center.")
    expect receive("ann").contains("{paired} outside.")
    expect receive("bob") == ""
  })
}

test "nobody is paired with themselves, by a word they gave up, or after leaving" with scenarios {
  with_server(() => {
    connect(["ann", "bob", "cat"])
    expect send("ann", "play wool\nplay wool\nplay silk\n") == waiting.repeat(3)
    expect send("bob", "play wool\n") == waiting
    close("ann")
    wait(1s)
    expect send("cat", "play silk\n") == waiting
  })
}

test "a player keeps their place in line while others come, duel and go" with scenarios {
  word = each("", "wool")
  with_server(() => {
    start_duel()
    connect(["cat", "dan", "eve"])
    expect send("cat", "play {word}\nresign\nwind 1\n").starts_with(waiting)
    _ = send("eve", "play silk\nquit\n")
    _ = send("ann", "resign\nquit\n")
    expect send("dan", "play {word}\n").contains("{paired} center.")
    expect receive("cat").contains("{paired} outside.")
  })
}

// With `only: []` there are no faults, and just the order of the server's tasks changes.
test "of five players who ask at once, exactly four are paired" with scenarios {
  with_server(() => {
    heard = simulate(only: [], () => tasks.map_index(5, i => send("player-{i}", "play\n")))
    counts = List.filled_by(5, i => (heard[i] + receive("player-{i}")).count(paired))
    expect counts.sorted() == [0, 1, 1, 1, 1]
  })
}
