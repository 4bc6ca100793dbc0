// What `say` passes on, to whom and in what form, and when it refuses.
import net
import tasks
import server/scenarios { wait, write_bytes }
import ./clients {
  connect, read_all, receive, send, start_duel, start_duel_with_silent_ann, type_line, with_server,
}
import ./expected {
  bad_wind, not_a_command, not_in_a_duel, not_passed_on, paired, rivals_turn, verdict_end, waiting,
  your_turn,
}
import ./transcripts { rival_words_in }

const said_enough = "You've said enough for this turn, so that wasn't passed on.\n"

// What a player hears of a remark that comes in these parts.
fn marked(parts: [Text]) -> Text { parts.map(part => "Your rival says: {part}\n").join("") }

// What Ann and Bob hear when one of them makes this remark, which fits on one line.
fn passed_on(player: Int, remark: Str) -> List<Text> {
  heard: List<Text> = ["You say: {remark}\n", marked([remark])]
  if player == 0 { heard } else { heard.reversed() }
}

// Sends the remarks all at once, and returns what their sender hears.
fn say_all(player: Str, remarks: [Text]) -> Text {
  send(player, remarks.map(remark => "say {remark}\n").join(""))
}

// Each is as long as a line allows, and no two are the same.
fn long_remarks(count: Size) -> List<Text> { List.filled_by(count, i => "{i}".pad_end(252, '.')) }

fn parts_of_long(remark: Str) -> List<Text> {
  remark.bytes.chunks(60).map(part => part.utf8_lossy())
}

// Who hears a remark, and what it leaves alone.

test "a remark reaches only the rival, and changes neither board nor the turn" with scenarios {
  player = each(0, 1)
  with_server(() => {
    start_duel()
    for name in ["cat", "dan"] { _ = send(name, "play\n") }
    expect receive("cat").contains(paired)
    boards = ["ann", "bob"].map(name => send(name, "look\n"))
    expect boards[0].contains(" 180 stitches") and boards[0].ends_with(your_turn)

    expect type_line(player, "say Good luck!").heard == passed_on(player, "Good luck!")
    expect receive("cat") == "" and receive("dan") == ""
    expect ["ann", "bob"].map(name => send(name, "look\n")) == boards
    expect send("ann", "help\n").contains("\nsay TEXT ")
  })
}

test "remarks keep their place among a player's moves" with scenarios {
  with_server(() => {
    start_duel()
    heard = type_line(0, "say one\nsay two\nwind 2\nsay three").heard
    board = send("bob", "look\n")
    expect board.contains(" 178 stitches")
    expect heard[1]
      == "Your rival says: one\nYour rival says: two\n"
        + "\nYour rival winds off 2 stitches.\n{board}Your rival says: three\n"
    expect heard[0].starts_with("You say: one\nYou say: two\nYou wind off 2 stitches.\n")
    expect heard[0].ends_with("{rivals_turn}You say: three\n")
  })
}

test "a remark outside a duel goes nowhere, and isn't kept for the next rival" with scenarios {
  with_server(() => {
    connect(["ann", "bob"])
    expect send("ann", "say hello\n") == not_in_a_duel
    expect send("ann", "play wool\nsay hello\nlook\n") == waiting + not_in_a_duel + waiting
    heard = type_line(1, "play wool").heard
    expect heard.all(text => text.contains(paired) and not text.contains("hello"))
  })
}

test "a remark goes to the present rival, and not to an earlier one" with scenarios {
  with_server(() => {
    start_duel()
    connect(["cat"])
    expect send("cat", "play wool\n") == waiting
    heard = type_line(0, "say bye\nresign\nsay lost\nplay wool\nsay hello").heard[1]
    expect heard.starts_with("Your rival says: bye\n") and heard.ends_with(verdict_end)
    news = receive("cat")
    expect news.count("says:") == 1 and news.ends_with("Your rival says: hello\n")
  })
}

test "the computer doesn't chat, and a remark gives it no turn" with scenarios {
  with_server(() => {
    connect(["ann"])
    opening = send("ann", "solo\n")
    expect send("ann", "say hello\n") == "The computer doesn't chat.\n"
    board = send("ann", "look\n")
    expect opening.ends_with(board) and board.contains(" 180 stitches")
    expect board.ends_with(your_turn)
  })
}

test "talking buys no time, and stops when time is called" with scenarios {
  with_server(() => {
    start_duel()
    wait(4m)
    expect type_line(0, "say thinking").heard == passed_on(0, "thinking")
    expect type_line(1, "say take your time").heard == passed_on(1, "take your time")
    wait(55s)
    expect receive("ann") == ""
    wait(5s)
    expect receive("ann").starts_with("\nYou are out of time.")
    expect receive("bob").starts_with("\nYour rival is out of time.")
    expect type_line(0, "say oops").heard == [not_in_a_duel, ""]
  })
}

// What a remark may hold, and how it's shown.

test "a remark is passed on as it was typed, and never carried out" with scenarios {
  with_server(() => {
    start_duel()
    expect type_line(0, "  SAY   Très  BIEN  ").heard == passed_on(0, "Très  BIEN")
    for remark in ["resign", "wind 1", "quit", "GET / HTTP/1.1"] {
      expect type_line(0, "say {remark}\r").heard == passed_on(0, remark)
    }

    longest = "🧶".repeat(63)
    expect type_line(0, "say {longest}\r").heard
      == ["You say: {longest}\n", marked([15, 15, 15, 15, 3].map(count => "🧶".repeat(count)))]

    expect send("ann", "look\n").ends_with(your_turn)
  })
}

test "a remark that's empty, too long or not plain text gets the hint" with scenarios {
  with_server(() => {
    start_duel()
    connect(["cat"])
    lines: List<Text> =
      ["say", "say a\u{1b}[2Jb", "say a\rb"] + [253, 300].map(size => "say {"x".repeat(size)}")
    for line in lines {
      expect type_line(0, line).heard == [not_a_command, ""]
      expect send("cat", "{line}\n") == not_a_command
    }

    expect write_bytes("ann", concat(["say a", [0xff], "b\n"]), 1s).bytes() == not_a_command
    expect receive("bob") == ""
  })
}

test "a line separator or a mark of direction gets the hint, even after ten remarks"
    with scenarios {
  with_server(() => {
    start_duel()
    for _ in 0..2 {
      for mark in ["\u{2028}", "\u{202e}", "\u{2066}"] {
        expect type_line(0, "say a{mark}b").heard == [not_a_command, ""]
      }

      _ = type_line(0, "say hi\n".repeat(10))
    }
  })
}

test "a remark can't pass for the server's own line" with scenarios {
  with_server(() => {
    start_duel()
    remark = "hi{" ".repeat(61)}Your rival resigns."
    expect type_line(0, "say {remark}").heard
      == ["You say: {remark}\n", marked(["hi{" ".repeat(58)}", "   Your rival resigns."])]
    expect send("ann", "look\n").ends_with(your_turn)
  })
}

const broken_remarks: List<List<Text>> = [
  ["I have to step away for a minute or two, so please don't ", "think that I have left"],
  ["x".repeat(60)],
  ["x".repeat(60), "x"],
  ["x".repeat(60), " ", "x".repeat(60)],
  ["a {"x".repeat(58)}"],
  ["a{"é".repeat(29)}", "é"],
]

test "a remark of over 60 bytes is broken after a space, or else between characters"
    with scenarios {
  with_server(() => {
    start_duel()
    for parts in broken_remarks {
      remark = parts.join("")
      expect type_line(0, "say {remark}").heard == ["You say: {remark}\n", marked(parts)]
    }
  })
}

// The ten remarks of a turn.

test "each player has ten remarks in a turn, and only a move that's played gives more"
    with scenarios {
  with_server(() => {
    start_duel()
    numbers = List.filled_by(12, i => "{i + 1}")
    expect say_all("ann", numbers)
      == numbers[..10].map(number => "You say: {number}\n").join("") + said_enough.repeat(2)
    expect receive("bob") == numbers[..10].map(number => "Your rival says: {number}\n").join("")
    expect type_line(1, "say hello").heard == passed_on(1, "hello")

    expect send("ann", "wind 7\n") == bad_wind
    expect send("ann", "look\n").ends_with(your_turn)
    expect type_line(0, "say 13").heard == [said_enough, ""]

    heard = type_line(0, "wind 1\nsay 14").heard[1]
    board = send("bob", "look\n")
    expect board.contains(" 179 stitches")
    expect heard == "\nYour rival winds off 1 stitch.\n{board}Your rival says: 14\n"
  })
}

fn use_up_remarks() {
  for player in 0..2 {
    for _ in 0..10 {
      expect type_line(player, "say hi").heard == passed_on(player, "hi")
    }

    expect type_line(player, "say hi").heard.sorted() == ["", said_enough]
  }
}

test "both players' remarks start afresh with either's move, and with each duel" with scenarios {
  lines =
    each([(0, "wind 1")], [(0, "knit hat")], [(0, "unravel")], [(1, "resign\nplay"), (0, "play")])
  with_server(() => {
    start_duel()
    for player in 0..2 { _ = type_line(player, "wind 1") }
    for steps in [lines, [(1, "wind 1")]] {
      use_up_remarks()
      for (player, line) in steps { _ = type_line(player, line) }
    }

    use_up_remarks()
  })
}

test "a flood of remarks can't keep a slow reader from their board" with scenarios {
  with_server(() => {
    start_duel()
    for _ in 0..6 { _ = say_all("ann", List.filled(100, "x".repeat(252))) }
    _ = send("ann", "wind 1\n")
    heard = receive("bob")
    expect heard.size <= 15 * 400  // 15 seconds of reading, at 400 bytes a second

    talk = marked([60, 60, 60, 60, 12].map(size => "x".repeat(size))).repeat(10)
    expect talk.size == 3420
    expect heard == "{talk}\nYour rival winds off 1 stitch.\n{send("bob", "look\n")}"
    expect heard.ends_with(your_turn)
  })
}

// A rival who has fallen behind, and one who keeps up.

// Ann moves without reading, and Bob says all that he may in each turn, which comes to more than a
// socket holds. It's then her turn, with 150 stitches left. Returns the remarks that she has to
// hear.
fn flood(ann: net.Conn) -> List<Text> {
  var passed = List<Text>()
  for turn, remarks in long_remarks(300).chunks(10).list() {
    replies = say_all("bob", remarks).lines()
    expect replies.size == remarks.size
    for at, remark in remarks {
      if "{replies[at]}\n" == not_passed_on { continue }
      expect replies[at] == "You say: {remark}"
      passed.push(remark)
    }

    if turn % 2 == 0 { _ = Net.write(ann, "wind 1\n") }
    expect send("bob", if turn % 2 == 0 { "" } else { "wind 1\n" }).contains("off 1 stitch.")
  }

  expect 50 < passed.size < 300
  passed
}

test "a flood of remarks can't cut off a player who has stepped away" with scenarios {
  with_server(() => {
    ann = start_duel_with_silent_ann()
    passed = flood(ann)
    wait(4m)
    expect send("bob", "say still there?\n") == not_passed_on
    expect rival_words_in(read_all(ann)) == passed.flat_map(parts_of_long)
    expect send("bob", "say welcome back\n") == "You say: welcome back\n"
    _ = Net.write(ann, "wind 1\n")
    expect read_all(ann).starts_with("Your rival says: welcome back\nYou wind off")
  })
}

test "a flooded player can move and talk before they've read any of it" with scenarios {
  with_server(() => {
    ann = start_duel_with_silent_ann()
    _ = flood(ann)
    for _ in 0..15 {
      _ = Net.write(ann, "wind 5\nsay hush\n")
      wait(2m)
      expect receive("bob").ends_with("{your_turn}Your rival says: hush\n")
      expect send("bob", "say more\nwind 5\n").starts_with("{not_passed_on}You wind off")
    }

    expect send("bob", "look\n") == not_in_a_duel
  })
}

test "players who both talk at once, and keep reading, each hear every remark" with scenarios {
  with_server(() => {
    start_duel()
    names = ["ann", "bob"]
    remarks = long_remarks(10)
    heard = simulate(only: [], () => tasks.map(names, name => say_all(name, remarks)))
    for at, name in names {
      text = heard[at] + receive(name)
      expect text.lines().size == 60
      expect text.lines().filter_map(line => line.strip_prefix("You say: ")).join(" ")
        == remarks.join(" ")

      // No other line comes between a remark's parts.
      expect remarks.all(remark => text.contains(marked(parts_of_long(remark))))
      expect rival_words_in(text) == remarks.flat_map(parts_of_long)
    }
  })
}

test "a rival who keeps reading hears ten remarks, a move and ten more that come at once"
    with scenarios {
  with_server(() => {
    start_duel()
    numbers = List.filled_by(20, i => "{i + 1}")
    lines = numbers.map(number => "say {number}")
    heard = type_line(0, "{lines[..10].join("\n")}\nwind 1\n{lines[10..].join("\n")}").heard
    expect heard[0].count("You say: ") == 20

    news = "\nYour rival winds off 1 stitch.\n{send("bob", "look\n")}"
    expect heard[1] == marked(numbers[..10]) + news + marked(numbers[10..])
  })
}
