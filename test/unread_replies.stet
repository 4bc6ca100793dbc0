// Fills the built server, which is given little memory, with clients that type without reading.
// The duels beside them have to go on.
import sockets
import tasks
import server/listener { Connection }
import ./support/harness { connect, start_duel, start_server, stop_server, wait_for }

const duel_count = 10
const non_reader_count = 150  // more than the server has room for

fn main() {
  server = start_server(memory: "16M")

  // The players take their places first, since the others leave none.
  var tables = List.filled_by(duel_count, _ => [connect(), connect()])
  for edit players in tables { start_duel(edit players[0], edit players[1]) }

  _ = tasks.all(
    () => tasks.each(edit tables, (_, players) => play_slowly(edit players)),
    () => type_without_reading(),
  )

  stop_server(server)
}

// Fails if either player is cut off.
fn play_slowly(edit players: [Connection]) {
  for turn in 0..30 {
    edit player = players[turn % 2]
    wait_for(edit player, "Your turn")
    _ = tasks.sleep(100ms)
    player.send("wind 6\n")
    player.flush()
  }

  for edit player in players { wait_for(edit player, "The ends meet!") }
}

fn type_without_reading() {
  lines = "rules\n".repeat(30_000)
  _ = tasks.map_index(non_reader_count, _ => {
    socket = connect().socket
    _ = Sockets.set_option(socket, :receive_buffer, :number(2048))
    _ = Net.write_some(socket, lines)
    _ = tasks.sleep(3s)
  })
}
