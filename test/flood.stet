// Fills the built server, which is given little memory, with clients that type without reading.
// Its path is in PROGRAM, and a free port in PORT.
import exec
import net
import settings
import sockets
import tasks
import server/listener { Connection }

const duel_count = 10
const flooder_count = 150  // more than the server has room for

fn main() {
  program = Env.get("PROGRAM") else panic("PROGRAM isn't set")
  port = settings.port("PORT") else panic("PORT isn't set")
  command = exec.any_program(program, ["--listen", "127.0.0.1:{port}"])
  memory = exec.EnvVar { name: "STET_MEMORY", value: "16M" }
  :started(server) = exec.start(command, exec.Start {
    output: :pipe,
    error: :inherit,
    settings: [memory],
  }) else panic("the server didn't start")

  if Exec.stream(server, :output)?.next() is none { panic("the server didn't start") }

  // The players take their places before the flood, since it leaves none.
  var seats = List<net.Conn>(), tables = List<List<Connection>>()
  for _ in 0..2 * duel_count { seats.push(net.connect("127.0.0.1", port)) }
  for pair in seats.chunks(2) { tables.push(start_duel(pair)) }

  _ = tasks.all(
    () => tasks.each(edit tables, (_, players) => play_slowly(edit players)),
    () => flood(port),
  )

  if exec.stop(server, :term, 10s) is not :exited(0) { panic("the server didn't stop cleanly") }
}

// Reads up to the next line that has `text`.
fn wait_for(edit player: Connection, text: Str) {
  while not player.read_line(1024).contains(text) {}
}

fn start_duel(pair: [net.Conn]) -> List<Connection> {
  var players = pair.map(socket => listener.wrap_outgoing(socket.id(), 60s))
  players[0].send("play\n")
  wait_for(edit players[0], "Waiting for a rival")
  players[1].send("play\n")
  wait_for(edit players[1], "You have a rival")
  players
}

// Fails if either player is cut off.
fn play_slowly(edit players: [Connection]) {
  for turn in 0..30 {
    edit player = players[turn % 2]
    wait_for(edit player, "Your turn")
    _ = tasks.sleep(100ms)
    player.send("wind 6\n")
    player.flush()
  }

  for edit player in players { wait_for(edit player, "The ends meet!") }
}

fn flood(port: net.Port) {
  lines = "rules\n".repeat(30_000)
  _ = tasks.map_index(flooder_count, _ => {
    socket = net.connect("127.0.0.1", port)
    _ = Sockets.set_option(socket, :receive_buffer, :number(2048))
    _ = Net.write_some(socket, lines)
    _ = tasks.sleep(3s)
  })
}
