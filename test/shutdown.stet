// Stops the built server while many duels are ending, since a real signal can come between any two
// of its steps. Its path is in PROGRAM, and a free port in PORT.
import exec
import net
import settings
import tasks
import server/listener { Connection }

const round_count = 20
const duel_count = 100

fn main() {
  program = Env.get("PROGRAM") else panic("PROGRAM isn't set")
  port = settings.port("PORT") else panic("PORT isn't set")
  for _ in 0..round_count { stop_amid_endings(program, port) }
}

fn stop_amid_endings(program: Str, port: net.Port) {
  command = exec.any_program(program, ["--listen", "127.0.0.1:{port}"])
  :started(server) = exec.start(command, exec.Start { output: :pipe, error: :inherit })
    else panic("the server didn't start")
  if Exec.stream(server, :output)?.next() is none { panic("the server didn't start") }

  var sockets = List<net.Conn>(), tables = List<List<Connection>>()
  for _ in 0..2 * duel_count { sockets.push(net.connect("127.0.0.1", port)) }
  for pair in sockets.chunks(2) { tables.push(start_duel(pair)) }

  // One player resigns as the other moves, so that a verdict and a line reach them together.
  for pair in sockets.chunks(2) {
    _ = Net.write(pair[1], "resign\n")
    _ = Net.write(pair[0], "wind 1\n")
  }

  if exec.stop(server, :term, 10s) is not :exited(0) { panic("the server didn't stop cleanly") }
  for edit players in tables {
    if hears_verdict(edit players[0]) != hears_verdict(edit players[1]) {
      panic("only one player heard the verdict")
    }
  }
}

fn start_duel(pair: [net.Conn]) -> List<Connection> {
  var players = pair.map(socket => listener.wrap_outgoing(socket.id(), 30s))
  for at, reply in ["Waiting for a rival", "You have a rival"] {
    players[at].send("play\n")
    while not players[at].read_line(1024).starts_with(reply) {}
  }

  players
}

// Fails unless the player hears the goodbye.
fn hears_verdict(edit player: Connection) -> Bool {
  var has_heard = false
  loop {
    line = player.read_line(1024)
    if line == "The server is shutting down. Goodbye." { return has_heard }
    if line.contains("by forfeit!") { has_heard = true }
  }
}
