// Starting, playing and ending a duel against the computer.
import server/scenarios { close, wait }
import ./clients { connect, receive, send, start_duel, type_line, with_server }
import ./expected {
  bad_wind, finish_first, not_a_command, not_in_a_duel, paired, verdict_end, waiting, your_turn,
}
import ./transcripts { marks_in, rival_moves_in, strand_in }

const someone_is_waiting = "Someone is waiting for a rival. Type `play` to meet them.\n"

fn solo_opening(level: Str, end: Str) -> Text {
  "\nYou have a rival, the {level} computer, and you pull from the {end}. "
    + "A turn may take 5 minutes.\n"
}

test "the computer answers a move by itself, but not a refusal or a look" with scenarios {
  with_server(() => {
    connect(["ann"])
    opening = send("ann", "solo\n")
    expect opening.starts_with("{solo_opening("easy", "outside")}You 0, rival 0. 180 stitches")
    expect opening.ends_with(your_turn)
    expect send("ann", "wind 7\n") == bad_wind
    expect solo_opening("easy", "outside") + send("ann", "look\n") == opening

    heard = send("ann", "wind 2\n")
    expect heard.starts_with("You wind off 2 stitches.\n") and heard.ends_with(your_turn)
    left = match rival_moves_in(heard) {
      ["knit mitten"] => 175
      ["knit hat"] => 174
      ["wind 6"] => 172
      else => panic("easy makes one of those moves")
    }

    expect heard.contains("You 0, rival 0. {left} stitches in the ball.")
  })
}

test "the computer moves first from the outside, and its duel has to be finished" with scenarios {
  (line, level) = each(("solo center", "easy"), ("SOLO Hard Center", "hard"))
  with_server(() => {
    connect(["ann"])
    heard = send("ann", "{line}\n")
    expect heard.starts_with(solo_opening(level, "center"))
    expect rival_moves_in(heard).size == 1 and heard.ends_with(your_turn)
    expect send("ann", "solo\nplay\n") == finish_first.repeat(2)
  })
}

test "other forms of `solo` get the hint, and it's refused in a duel between people"
    with scenarios {
  with_server(() => {
    start_duel()
    connect(["cat"])
    expect send("cat", "solo center hard\nsolo medium\n") == not_a_command.repeat(2)
    expect send("cat", "play solo\n") == waiting
    expect type_line(0, "solo").heard == [finish_first, ""]
  })
}

test "a player who types ahead of the computer is never out of turn" with scenarios {
  with_server(() => {
    connect(["ann"])
    heard = send("ann", "solo\n{"wind 1\n".repeat(200)}")
    turns = heard.count("You wind off 1 stitch.")
    expect strand_in(heard).size == 180
    expect marks_in(heard).count(".") == turns
    tally = heard.lines().first_where(line => line.contains("in garments")) else panic("no tally")
    expect tally.words().filter_map(word => word.to_int())[..3].sum() == 180
    expect heard.contains("The ends meet!") and heard.contains("\n\nYou 0, rival ")

    // A refusal would have used up one of the lines.
    expect heard.ends_with("for another duel.\n{not_in_a_duel.repeat(200 - turns)}")
  })
}

test "a solo turn may take five minutes, and then the player forfeits" with scenarios {
  line = each("solo", "solo center", "solo\nwind 1")
  with_server(() => {
    connect(["ann"])
    expect send("ann", "{line}\n").ends_with(your_turn)
    wait(295s)
    expect send("ann", "look\nwind 7\nsolo\n").ends_with(finish_first)
    wait(7s)
    heard = receive("ann")
    expect heard.starts_with("\nYou are out of time.")
    expect heard.ends_with("Your rival wins by forfeit! Type `play` for another duel.\n")
    expect send("ann", "look\n") == not_in_a_duel
  })
}

test "a player who gives up waiting for `solo` can meet the next to wait afterward" with scenarios {
  with_server(() => {
    connect(["ann", "bob"])
    expect send("ann", "play\nsolo\n").starts_with(waiting + solo_opening("easy", "outside"))
    expect send("bob", "play\n") == waiting
    expect receive("ann") == ""
    heard = send("ann", "resign\n")
    expect strand_in(heard).size == 180
    expect heard.ends_with("Your rival wins by forfeit{verdict_end}{someone_is_waiting}")
    expect receive("bob") == ""
    expect send("ann", "play\n").contains("{paired} center.")
    expect receive("bob").contains("{paired} outside.")
  })
}

test "however a solo duel ends, only a plain `play` is mentioned after it" with scenarios {
  word = each("", "wool")
  lines = each("resign\n", "wind 6\nwind 1\n".repeat(30), "")
  end = each("outside", "center")
  with_server(() => {
    connect(["ann", "bob"])
    expect send("bob", "play {word}\n") == waiting
    var heard = send("ann", "solo {end}\n{lines}")
    wait(6m)
    heard = (heard + receive("ann")).replace(not_in_a_duel, "")
    expect heard.ends_with(if word == "" { verdict_end + someone_is_waiting } else { verdict_end })
    expect send("bob", "look\n") == waiting
  })
}

test "someone who waits isn't mentioned once they've gone, or after a duel of two" with scenarios {
  with_server(() => {
    start_duel()
    connect(["cat", "dan"])
    expect send("cat", "play\n") == waiting
    expect type_line(0, "resign").heard.all(text => text.ends_with(verdict_end))
    expect send("dan", "solo\n").ends_with(your_turn)
    close("cat")
    wait(1s)
    expect send("dan", "resign\n").ends_with(verdict_end)
  })
}
