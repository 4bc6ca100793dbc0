// Floods players with the longest remarks on real sockets, whose buffers aren't like a
// simulation's.
import tasks
import server/listener { Connection }
import ./support/harness { connect, start_duel, start_server, stop_server, wait_for }

const duel_count = 10
const remarks_per_turn = 10
const turn_count = 180  // about 500 KB of remarks, which is more than a socket holds

fn main() {
  server = start_server()
  _ = tasks.map_index(duel_count, number => play_flooded_duel("table-{number}"))
  stop_server(server)
}

// Ann reads nothing until the duel is over. She has to be able to play it all the same, and then to
// hear just the remarks that Bob was told he'd made.
fn play_flooded_duel(word: Str) {
  var ann = connect(), bob = connect()
  start_duel(edit ann, edit bob, word)
  wait_for(edit bob, "It's your rival's turn.")

  var passed = List<Text>()
  for turn in 0..turn_count {
    passed += flood(edit bob, turn)
    if turn % 2 == 0 {
      ann.send("wind 1\n")
      ann.flush()
      wait_for(edit bob, "Your turn")
    } else {
      bob.send("wind 1\n")
      wait_for(
        edit bob,
        if turn < turn_count - 1 { "It's your rival's turn" } else { "The ends meet!" },
      )
    }
  }

  if not (100 <= passed.size < remarks_per_turn * turn_count) {
    panic("{passed.size} remarks were passed on")
  }

  var heard = List<Text>()
  loop {
    line = ann.read_line(1024).utf8_lossy()
    if line.contains("The ends meet!") { break }
    if line.strip_prefix("Your rival says: ") is some(part) { heard.push(part) }
  }

  // Each remark takes five lines.
  if heard.chunks(5).map(parts => parts.join("")) != passed {
    panic("{passed.size} remarks were passed on, and {heard.size} lines of them were heard")
  }
}

// Says twice as much as a turn allows, and returns the remarks that were passed on.
fn flood(edit player: Connection, turn: Int) -> List<Text> {
  var passed = List<Text>()
  remarks = List.filled_by(2 * remarks_per_turn, i => "{turn}-{i}".pad_end(252, '.'))
  player.send(remarks.map(remark => "say {remark}\n").join(""))
  for remark in remarks {
    reply = player.read_line(1024).utf8_lossy()
    if reply == "You say: {remark}" {
      passed.push(remark)
    } else if not reply.ends_with("so that wasn't passed on.") {
      panic("a remark got this reply: {reply}")
    }
  }

  if passed.size > remarks_per_turn { panic("{passed.size} remarks were passed on in one turn") }
  passed
}
