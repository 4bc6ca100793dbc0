// Takes every place on the built server, which is given little memory, and checks that newcomers
// displace nobody. Its path is in PROGRAM, and a free port in PORT.
import exec
import net
import settings
import tasks
import server/listener { Connection }

const caller_count = 100  // more than the server has room for
const full = "The server is full. Try again later."

// What a player types as they arrive, and what they type later for a duel.
const habits: List<(Text, Text)> = [
  ("", "solo\n"),
  ("so", "lo\n"),
  ("\n", "solo\n"),
  ("x".repeat(1000), "\nsolo\n"),
  ("help\n", "solo\n"),
]

fn main() {
  program = Env.get("PROGRAM") else panic("PROGRAM isn't set")
  port = settings.port("PORT") else panic("PORT isn't set")
  command = exec.any_program(program, ["--listen", "127.0.0.1:{port}"])
  memory = exec.EnvVar { name: "STET_MEMORY", value: "16M" }
  :started(server) = exec.start(command, exec.Start {
    output: :pipe,
    error: :inherit,
    settings: [memory],
  }) else panic("the server didn't start")

  if Exec.stream(server, :output)?.next() is none { panic("the server didn't start") }

  var sockets = List<net.Conn>(), players = List<Connection>()
  for _ in 0..caller_count {
    socket = net.connect("127.0.0.1", port)
    var caller = listener.wrap_outgoing(socket.id(), 30s)
    if caller.read_line(1024) == full { continue }
    caller.send(habits[players.size % habits.size].0)
    caller.flush()
    players.push(caller)
    sockets.push(socket)
  }

  _ = tasks.sleep(10s)
  be_turned_away(port)
  for at, edit player in players {
    player.send(habits[at % habits.size].1)
    while not player.read_line(1024).starts_with("Your turn") {}
  }

  if exec.stop(server, :term, 10s) is not :exited(0) { panic("the server didn't stop cleanly") }
}

fn be_turned_away(port: net.Port) {
  socket = net.connect("127.0.0.1", port)
  var newcomer = listener.wrap_outgoing(socket.id(), 30s)
  if newcomer.read_line(1024) != full { panic("a newcomer got a place on a full server") }
  _ = newcomer.read_some(1) catch :closed { return }
  panic("a newcomer wasn't closed")
}
