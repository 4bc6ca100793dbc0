// These tests run the real main on a simulated network and clock, so a wait takes no time and a
// race can be repeated.
import tasks
import server/scenarios { checkpoint, close, send_sigterm, wait, write_bytes }

fn with_server(scenario: fn()) {
  scenarios.run(main, settings: ["--listen", "127.0.0.1:8090"], scenario)
}

// Sends text on the named connection, which stays open, and returns what arrives within a second.
fn send(player: Str, text: Str) -> Text { write_bytes(player, text, 1s).bytes().utf8_lossy() }

fn receive(player: Str) -> Text { send(player, "") }

fn connect(players: [Str]) {
  for player in players {
    expect receive(player).starts_with("ONE BALL, TWO KNITTERS\n")
  }
}

const waiting = "Waiting for a rival...\n"
const paired = "You have a rival."

test "players are paired by the word that they give" with scenarios {
  with_server(() => {
    connect(["ann", "bob", "cat", "dan"])
    expect send("ann", "play wool\n") == waiting
    expect send("bob", "play\n") == waiting
    expect send("cat", "PLAY Wool\r\n").contains(paired)
    expect receive("ann").contains(paired)
    expect receive("bob") == ""
    expect send("dan", "play\n").contains(paired)
    expect receive("bob").contains(paired)
  })
}

test "nobody is paired with themselves, by a word they gave up, or after leaving" with scenarios {
  with_server(() => {
    connect(["ann", "bob", "cat"])
    expect send("ann", "play wool\nplay wool\nplay silk\n") == waiting.repeat(3)
    expect send("bob", "play wool\n") == waiting
    close("ann")
    wait(1s)
    expect send("cat", "play silk\n") == waiting
  })
}

// With `only: []` there are no faults, and just the order of the server's tasks changes.
test "of five players who ask at once, exactly four are paired" with scenarios {
  with_server(() => {
    heard = simulate(only: [], () => tasks.map_index(5, i => send("player-{i}", "play\n")))
    counts = List.filled_by(5, i => (heard[i] + receive("player-{i}")).count(paired))
    expect counts.sorted() == [0, 1, 1, 1, 1]
  })
}

test "a slip or a long line gets one hint, and the connection stays open" with scenarios {
  with_server(() => {
    connect(["ann"])
    hint = "That isn't a command. Type `help` for the list.\n"
    expect send("ann", "\n  \npurl\n") == hint
    expect send("ann", "play {"x".repeat(5000)}\n") == hint
    expect send("ann", "help\n").contains("play [WORD]")

    reply = write_bytes("ann", "quit\nplay\n", 1s)
    expect reply.bytes() == "Goodbye.\n"
    expect reply.is_closed()
  })
}

test "a shutdown doesn't wait for a waiting player, and tells them" with scenarios {
  with_server(() => {
    connect(["ann"])
    expect send("ann", "play\n") == waiting
    since = checkpoint()
    send_sigterm()
    expect since.exit_codes() == [0]
    elapsed_ms = checkpoint().at - since.at
    expect elapsed_ms < 1000
    expect receive("ann") == "The server is shutting down. Goodbye.\n"
  })
}
