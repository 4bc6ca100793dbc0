// Stops the built server while many duels are ending, since a real signal can come between any two
// of its steps.
import server/listener { Connection }
import ./support/harness { connect, start_duel, start_server, stop_server }

const round_count = 20
const duel_count = 100

fn main() {
  for _ in 0..round_count { stop_amid_endings() }
}

fn stop_amid_endings() {
  server = start_server()
  var tables = List.filled_by(duel_count, _ => [connect(), connect()])
  for edit players in tables { start_duel(edit players[0], edit players[1]) }

  // One player resigns as the other moves, so that a verdict and a line reach them together.
  for players in tables {
    _ = Net.write(players[1].socket, "resign\n")
    _ = Net.write(players[0].socket, "wind 1\n")
  }

  stop_server(server)
  for edit players in tables {
    if hears_verdict(edit players[0]) != hears_verdict(edit players[1]) {
      panic("only one player heard the verdict")
    }

    for player in players { _ = Net.close(player.socket) }
  }
}

// Fails unless the player hears the goodbye.
fn hears_verdict(edit player: Connection) -> Bool {
  var has_heard = false
  loop {
    line = player.read_line(1024)
    if line == "The server is shutting down. Goodbye." { return has_heard }
    if line.contains("by forfeit!") { has_heard = true }
  }
}
