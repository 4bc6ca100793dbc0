// Sends the built server more than a connection's memory holds, as one line and as many.
import tasks
import ./support/harness { connect, start_server, stop_server, wait_for }

fn main() {
  server = start_server()
  send_huge_line()
  _ = tasks.map_index(20, number => type_far_ahead(number))
  stop_server(server)
}

// The line is far larger than a connection's memory limit.
fn send_huge_line() {
  var player = connect()
  player.send("{"x".repeat(20 << 20)}\nquit\n")
  wait_for(edit player, "That isn't a command")
  wait_for(edit player, "Goodbye")
}

// A client may send any number of lines before it reads, and still gets every reply. Each `number`
// gives another mix of short and long replies.
fn type_far_ahead(number: Size) {
  rounds = 200
  lines = ("purl\n".repeat(number * 10) + "help\nrules\n").repeat(rounds)
  var player = connect()
  socket = player.socket
  _ = tasks.all(
    () => {
      _ = tasks.sleep(1s)
      for _ in 0..rounds { wait_for(edit player, "moves second.") }
      wait_for(edit player, "Goodbye")
    },
    () => Net.write(socket, "{lines}quit\n"),
  )
}
