// Scenes run the real main on a simulated network and clock, so a wait takes no time and a race can
// be repeated. These helpers start that server, and act as its clients.
import net
import tasks
import server/scenarios { wait, write_bytes, write_bytes_until }
import ../main
import ./expected { paired, waiting }

pub const server_settings: [Str] = ["--listen", "127.0.0.1:8090"]

pub fn with_server(scenario: fn()) {
  scenarios.run(main.main, settings: server_settings, scenario)
}

// Sends text on the named connection, which stays open, and returns what arrives within a second.
pub fn send(player: Str, text: Str) -> Text { write_bytes(player, text, 1s).bytes().utf8_lossy() }

pub fn receive(player: Str) -> Text { send(player, "") }

// Sends the text, and returns all that arrives until the server hangs up.
pub fn last_words(player: Str, text: Str) -> Text {
  write_bytes_until(player, text, 5s, reply => reply.is_closed()).bytes().utf8_lossy()
}

pub fn connect(players: [Str]) {
  for player in players {
    expect receive(player).starts_with("ONE BALL, TWO KNITTERS\n")
  }
}

// One line that a player typed, and what each of the two then heard.
pub data Exchange { player: Int, line: Text, heard: List<Text> }

// Player 0 is Ann, and player 1 is Bob.
pub fn type_line(player: Int, line: Str) -> Exchange {
  names = ["ann", "bob"]
  var heard: List<Text> = ["", ""]
  heard[player] = send(names[player], "{line}\n")
  heard[1 - player] = receive(names[1 - player])
  Exchange { player, line, heard }
}

// Gives Ann the outside and Bob the center, and returns what each then hears.
pub fn pair_up() -> List<Text> {
  expect type_line(0, "play").heard == [waiting, ""]
  heard = type_line(1, "play").heard
  expect heard[0].contains("{paired} outside.") and heard[1].contains("{paired} center.")
  heard
}

pub fn start_duel() {
  connect(["ann", "bob"])
  _ = pair_up()
}

// Asks for a solo duel. Player 0 is at the outside, and the computer is the other one.
pub fn solo_line(level: Str, player: Int) -> Text {
  "solo {level} {["outside", "center"][player]}\n"
}

// Plays Ann and Bob's new duel until six stitches are left, and it's Bob's turn.
pub fn play_to_last_move() {
  for turn in 0..29 { _ = type_line(turn % 2, "wind 6") }
}

// Pairs Bob with Ann, who is on a bare socket, since `send` would read what's waiting for her.
pub fn start_duel_with_silent_ann() -> net.Conn {
  ann = net.connect("127.0.0.1", 8090)
  _ = Net.write(ann, "play\n")
  wait(1s)
  expect send("bob", "play\n").contains("{paired} center.")
  ann
}

pub fn read_all(socket: net.Conn) -> Text {
  var bytes = List<u8>()
  while tasks.limit_waits(1s, () => Net.read(socket, edit bytes, 4096)) is :ok(_) {}
  bytes.utf8_lossy()
}
