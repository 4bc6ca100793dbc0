// Reading lines, and the commands that only show something.
import server/scenarios { write_bytes }
import ./clients { connect, pair_up, receive, send, start_duel, type_line, with_server }
import ./expected { bad_wind, not_a_command, not_in_a_duel, rivals_turn, waiting }
import ./transcripts { strand_in }

test "a slip or a long line gets one hint, and the connection stays open" with scenarios {
  with_server(() => {
    connect(["ann"])
    expect send("ann", "\n  \npurl\n") == not_a_command
    expect send("ann", "play {"x".repeat(5000)}\n") == not_a_command
    expect send("ann", "help\n").contains("play [WORD]")

    reply = write_bytes("ann", "quit\nplay\n", 1s)
    expect reply.bytes() == "Goodbye.\n"
    expect reply.is_closed()
  })
}

test "the end of a long line is never taken for a command" with scenarios {
  with_server(() => {
    start_duel()
    expect send("bob", " ".repeat(each(257, 300, 5000))) == ""
    expect send("ann", "wind 1\n").starts_with("You wind off")
    expect receive("bob").contains("Your turn")
    expect send("bob", "resign\n") == not_a_command
    expect send("bob", "{"wind 1".pad_start(256)}\n").starts_with("You wind off")
  })
}

test "a connection that begins as HTTP does is closed, but a later request is just a slip"
    with scenarios {
  with_server(() => {
    welcome = receive("ann")
    expect send("ann", "play\n") == waiting
    reply = write_bytes("browser", "POST / HTTP/1.1\r\nHost: x\r\n\r\nplay\r\n", 1s)
    expect reply.bytes() == welcome and reply.is_closed()
    expect receive("ann") == ""
    expect send("ann", "GET / HTTP/1.1\n") == not_a_command
    expect send("ann", "look\n") == waiting
  })
}

test "`wind` needs a whole number, which may have a sign" with scenarios {
  with_server(() => {
    start_duel()
    for line in ["wind", "wind two", "wind 1.5"] { expect send("ann", "{line}\n") == not_a_command }
    expect send("ann", "wind -1\n") == bad_wind
    expect send("ann", "wind +2\n").starts_with("You wind off 2 stitches.\n")
  })
}

test "the welcome and the help mention `solo`" with scenarios {
  with_server(() => {
    expect receive("ann").contains("`solo`")
    expect send("ann", "help\n").contains("\nsolo [easy|hard] [outside|center]\n")
  })
}

test "the rules give each garment's shape, and fit a terminal" with scenarios {
  with_server(() => {
    connect(["ann"])
    text = send("ann", "rules\n")
    expect text.contains("\n  hat     4 stitches a row, 3 stripes, 4 points a stripe\n")
    expect text.lines().all(line => line.size < 80)
  })
}

test "the rules say how the yarn is dyed" with scenarios {
  with_server(() => {
    connect(["ann"])
    text = send("ann", "rules\n").replace("\n", " ")
    expect text.contains("bands of 3 to 8 stitches")
    expect text.contains("from the outside, each run of five bands has every color once")
  })
}

test "`look` repeats where a player stands" with scenarios {
  with_server(() => {
    connect(["ann", "bob", "cat"])
    expect send("cat", "look\nresign\n") == not_in_a_duel.repeat(2)
    expect send("cat", "play silk\nlook\n") == waiting.repeat(2)
    _ = pair_up()
    news = type_line(0, "knit hat").heard[1]
    expect "\nYour rival knits a row of their hat.\n{send("bob", "look\n")}" == news
    expect send("ann", "look\n").ends_with("\n{rivals_turn}")
  })
}

const escape = "\u{1b}"

test "color is sent only to a player who has turned it on" with scenarios {
  with_server(() => {
    start_duel()
    expect send("ann", "color on\nwind 1\n").contains(escape)
    expect not receive("bob").contains(escape)
    expect not send("ann", "color off\nlook\n").contains(escape)
  })
}

test "color lasts from one duel to the next, and a remark has none" with scenarios {
  with_server(() => {
    start_duel()
    expect send("bob", "color on\n") == "Color is on.\n"
    expect type_line(0, "say RGB").heard[1] == "Your rival says: RGB\n"
    heard = type_line(0, "resign").heard
    expect strand_in(heard[0]).size == 180

    // No stitch of Bob's strand is left as a bare letter.
    expect heard[1].contains(escape) and strand_in(heard[1]) == ""
    expect send("bob", "solo\n").contains("Your end: {escape}")
  })
}
