// Plays many of the longest duels at once on the built server, first between people and then
// against the computer.
import tasks
import server/listener { Connection }
import ./support/harness { connect, start_duel, start_server, stop_server, wait_for }

const duel_count = 100

fn main() {
  server = start_server()
  _ = tasks.map_index(duel_count, number => play_longest_duel("table-{number}"))
  _ = tasks.all(
    () => tasks.map_index(duel_count, number => play_long_solo(number)),
    () => play_longest_duel(""),
  )

  stop_server(server)
}

// Both players wind off one stitch at a time. At the last stitch they unravel everything, for as
// long as they may.
fn play_longest_duel(word: Str) {
  var players = [connect(), connect()]
  players[0].send("color on\n")
  start_duel(edit players[0], edit players[1], word)

  var pieces = [0, 0], unravels = [0, 0], turn = 0
  while pieces.sum() < 180 {
    wait_for(edit players[turn], "Your turn")
    if pieces.sum() == 179 and unravels[turn] < 3 {
      players[turn].send("unravel {pieces[turn]}\n")
      pieces[turn] = 0
      unravels[turn] += 1
    } else {
      players[turn].send("wind 1\n")
      pieces[turn] += 1
    }

    players[turn].flush()
    turn = 1 - turn
  }

  for edit player in players {
    wait_for_mention(edit player, "0 in garments + 180 in waste + 0 in the ball = 180 stitches")
    wait_for_mention(edit player, "a tie goes to the center")
  }
}

// The player winds off a stitch at a time against hard, and unravels it all when the ends are
// close.
fn play_long_solo(number: Size) {
  var player = connect(), pieces = 0, unravels = 0, is_close = false
  player.send("color on\nsolo hard {if number % 2 == 0 { "outside" } else { "center" }}\n")
  loop {
    line = player.read_line(1024)
    if line.contains("The ends meet!") { break }
    if line.contains("Your end:") { is_close = not line.contains("???") }
    if not line.starts_with("Your turn") { continue }
    if is_close and pieces > 0 and unravels < 3 {
      player.send("unravel {pieces}\n")
      pieces = 0
      unravels += 1
    } else {
      player.send("wind 1\n")
      pieces += 1
    }
  }

  wait_for_mention(edit player, "+ 0 in the ball = 180 stitches")
}

// Reads up to the next line that has `text` anywhere in it.
fn wait_for_mention(edit player: Connection, text: Str) {
  while not player.read_line(1024).contains(text) {}
}
