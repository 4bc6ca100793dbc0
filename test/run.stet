// Checks the built server on real sockets, with many of the longest duels at once, between people
// and against the computer. Its path is in PROGRAM, and a free port in PORT.
import exec
import net
import settings
import tasks
import server/listener { Connection }

const duel_count = 100

fn main() {
  program = Env.get("PROGRAM") else panic("PROGRAM isn't set")
  port = settings.port("PORT") else panic("PORT isn't set")
  command = exec.any_program(program, ["--listen", "127.0.0.1:{port}"])
  :started(server) = exec.start(command, exec.Start { output: :pipe, error: :inherit })
    else panic("the server didn't start")
  if Exec.stream(server, :output)?.next() is none { panic("the server didn't start") }

  _ = tasks.map_index(duel_count, number => play_longest_duel(port, "table-{number}"))
  _ = tasks.all(
    () => tasks.map_index(duel_count, number => play_long_solo(port, number)),
    () => play_longest_duel(port, ""),
  )

  send_huge_line(port)
  _ = tasks.map_index(20, number => type_far_ahead(port, number))

  if exec.stop(server, :term, 10s) is not :exited(0) { panic("the server didn't stop cleanly") }
}

// Reads up to the next line that has `text`.
fn wait_for(edit player: Connection, text: Str) {
  while not player.read_line(1024).contains(text) {}
}

// Both players wind off one stitch at a time. At the last stitch they unravel everything, for as
// long as they may.
fn play_longest_duel(port: net.Port, word: Str) {
  first = net.connect("127.0.0.1", port)
  second = net.connect("127.0.0.1", port)
  var players = [listener.wrap_outgoing(first.id(), 60s), listener.wrap_outgoing(second.id(), 60s)]
  players[0].send("color on\nplay {word}\n")
  wait_for(edit players[0], "Waiting for a rival")
  players[1].send("play {word}\n")
  players[1].flush()

  var pieces = [0, 0], unravels = [0, 0], turn = 0
  while pieces.sum() < 180 {
    wait_for(edit players[turn], "Your turn")
    if pieces.sum() == 179 and unravels[turn] < 3 {
      players[turn].send("unravel {pieces[turn]}\n")
      pieces[turn] = 0
      unravels[turn] += 1
    } else {
      players[turn].send("wind 1\n")
      pieces[turn] += 1
    }

    players[turn].flush()
    turn = 1 - turn
  }

  for edit player in players {
    wait_for(edit player, "0 in garments + 180 in waste + 0 in the ball = 180 stitches")
    wait_for(edit player, "a tie goes to the center")
  }
}

// The player winds off a stitch at a time against hard, and unravels it all when the ends are
// close.
fn play_long_solo(port: net.Port, number: Size) {
  socket = net.connect("127.0.0.1", port)
  var player = listener.wrap_outgoing(socket.id(), 60s), pieces = 0, unravels = 0, is_close = false
  player.send("color on\nsolo hard {if number % 2 == 0 { "outside" } else { "center" }}\n")
  loop {
    line = player.read_line(1024)
    if line.contains("The ends meet!") { break }
    if line.contains("Your end:") { is_close = not line.contains("???") }
    if not line.starts_with("Your turn") { continue }
    if is_close and pieces > 0 and unravels < 3 {
      player.send("unravel {pieces}\n")
      pieces = 0
      unravels += 1
    } else {
      player.send("wind 1\n")
      pieces += 1
    }
  }

  wait_for(edit player, "+ 0 in the ball = 180 stitches")
}

// The line is far larger than a connection's memory limit.
fn send_huge_line(port: net.Port) {
  socket = net.connect("127.0.0.1", port)
  var player = listener.wrap_outgoing(socket.id(), 60s)
  player.send("{"x".repeat(20 << 20)}\nquit\n")
  wait_for(edit player, "That isn't a command")
  wait_for(edit player, "Goodbye")
}

// A client may send any number of lines before it reads, and still gets every reply. Each `number`
// gives another mix of short and long replies.
fn type_far_ahead(port: net.Port, number: Size) {
  rounds = 200
  lines = ("purl\n".repeat(number * 10) + "help\nrules\n").repeat(rounds)
  socket = net.connect("127.0.0.1", port)
  _ = tasks.all(
    () => Net.write(socket, "{lines}quit\n"),
    () => {
      _ = tasks.sleep(1s)
      var player = listener.wrap_outgoing(socket.id(), 60s)
      for _ in 0..rounds { wait_for(edit player, "moves second.") }
      wait_for(edit player, "Goodbye")
    },
  )
}
