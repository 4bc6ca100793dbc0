// Takes every place on the built server, which is given little memory, and checks that newcomers
// displace nobody.
import tasks
import server/listener { Connection }
import ./support/harness { connect, start_server, stop_server, wait_for }

const caller_count = 100  // more than the server has room for
const full = "The server is full. Try again later."

// What a player types as they arrive, and what they type later for a duel.
const habits: List<(Text, Text)> = [
  ("", "solo\n"),
  ("so", "lo\n"),
  ("\n", "solo\n"),
  ("x".repeat(1000), "\nsolo\n"),
  ("help\n", "solo\n"),
]

fn main() {
  server = start_server(memory: "16M")
  var players = List<Connection>()
  for _ in 0..caller_count {
    var caller = connect()
    if caller.read_line(1024) == full {
      _ = Net.close(caller.socket)
      continue
    }

    caller.send(habits[players.size % habits.size].0)
    caller.flush()
    players.push(caller)
  }

  _ = tasks.sleep(10s)
  be_turned_away()
  for at, edit player in players {
    player.send(habits[at % habits.size].1)
    wait_for(edit player, "Your turn")
  }

  stop_server(server)
}

fn be_turned_away() {
  var newcomer = connect()
  if newcomer.read_line(1024) != full { panic("a newcomer got a place on a full server") }
  _ = newcomer.read_some(1) catch :closed { return }
  panic("a newcomer wasn't closed")
}
