// Handles one connection: it runs the player's commands, and sends them their notices.
import net
import shared_state
import tasks
import server/listener
import ./board { Ink }
import ./command { Command }
import ./hall { Hall, PlayerId, Shared }
import ./input { Reader }
import ./player_sockets { PlayerSockets }
import ./screen

const connection_memory = 128 << 10  // A client that types far ahead was measured at under 96 KB.

pub const options: listener.Options = listener.Options {
  idle_timeout: 30m,
  read_timeout: forever,  // Part of a line gets `idle_timeout` too, from `wait_for_line`.
  shutdown_timeout: 4s,
  evict_when_full: :never,  // A player who is still reading the welcome keeps their place too.
  files_per_connection: 0,
  memory_per_connection: connection_memory,
  limits: tasks.Limits { cpu: :per_slice(10s), memory: connection_memory },
}

// The listener lets in as many connections as it thinks will fit. If each could use more than that,
// a crowd could exhaust the server's memory, and then anyone's duel might be cut off.
expect options.limits.memory <= options.memory_per_connection

// However the connection ends, even in a panic, its Guest is dropped and leaves the hall.
unique type Guest { id: PlayerId } cleanup leave(id)

fn leave(id: PlayerId) {
  claim before Hall.end_match(_, _, _, _) { last listener.is_stopping() returned false }

  PlayerSockets.remove(id)

  // A shutdown sends players away one by one, which mustn't give the duel to whoever goes last.
  if listener.is_stopping() { return }
  shared_state.change(Shared, (state, tx) => state.leave(edit tx, id))
}

pub fn handle_connection(edit connection: listener.Connection) {
  guest = Guest { id: shared_state.change(Shared, (state, _) => state.enter()) }
  PlayerSockets.add(guest.id, connection.socket)
  connection.send(screen.welcome)
  var ink = Ink.plain
  run_commands(edit connection, guest.id, edit ink) catch :draining {
    // The listener may have canceled this task. What it sends here fits in the shutdown's time.
    _ = tasks.uncanceled(500ms, () => send_notices(edit connection, guest.id, ink))
    fail listener.EndReason.draining
  }
}

// Returns when the player quits.
fn run_commands(edit connection: listener.Connection, id: PlayerId, edit ink: Ink) {
  // Once a shutdown has begun, no duel starts, moves on or ends.
  claim before Hall.start_match(_, _, _, _) { last listener.is_stopping() returned false }
  claim before Hall.take_turn(_, _, _, _, _) { last listener.is_stopping() returned false }
  claim before Hall.end_match(_, _, _, _) { last listener.is_stopping() returned false }

  var reader = Reader()
  loop {
    send_notices(edit connection, id, ink)
    parsed: Command? = match reader.next(edit connection, id) {
      :notice | :part_of_long_line => continue
      :line(line) if line.trim().is_empty() => continue
      :line(line) => command.parse(line)
      :end_of_long_line => none
    }

    // People type these lines, so a slip doesn't close the connection.
    request = parsed else {
      connection.send(screen.not_a_command)
      continue
    }

    // In a shutdown a rival may have been sent away already, and couldn't hear what came of it.
    if request.may_change_a_duel() and listener.is_stopping() { fail listener.EndReason.draining }
    run_command(edit connection, id, edit ink, request)
    if request is :quit { return }
  }
}

fn run_command(
  edit connection: listener.Connection,
  id: PlayerId,
  edit ink: Ink,
  request: Command,
) {
  match request {
    :play(word) => shared_state.change(Shared, (state, tx) => state.play(edit tx, id, word))
    :solo(level, end) =>
      shared_state.change(Shared, (state, tx) => state.solo(edit tx, id, level, end))
    :move(move) => shared_state.change(Shared, (state, tx) => state.move(edit tx, id, move))
    :say(remark) => hall.say(id, remark)
    :look => shared_state.change(Shared, (state, tx) => state.look(edit tx, id))
    :resign => shared_state.change(Shared, (state, tx) => state.resign(edit tx, id))
    :color(is_on) => {
      ink = if is_on { :ansi } else { :plain }
      connection.send(if is_on { "Color is on.\n" } else { "Color is off.\n" })
    }
    :rules => connection.send(screen.rules())
    :help => connection.send(screen.help)
    :quit => {
      send_notices(edit connection, id, ink)  // A verdict may have come with this line.
      connection.send("Goodbye.\n")
    }
  }
}

// Empties the player's outbox, even of what joins it meanwhile.
fn send_notices(edit connection: listener.Connection, id: PlayerId, ink: Ink) {
  loop {
    for notice in shared_state.change(Shared, (state, _) => state.take_notices(id)) {
      connection.send(screen.notice_text(ink, notice))
    }

    connection.flush()  // Or replies to a client that types ahead would pile up in its memory.
    if not hall.has_notices(id) { break }
  }

  connection.mark_idle()  // A shutdown doesn't wait for a connection that is between commands.
}

// The listener calls this whenever a connection ends, unless handle_connection returned normally.
pub fn send_goodbye(socket: net.Conn, reason: listener.EndReason) {
  match reason {
    :full => _ = Net.write(socket, "The server is full. Try again later.\n")
    :draining => _ = Net.write(socket, "The server is shutting down. Goodbye.\n")
    :idle => _ = Net.write(socket, "You've been quiet for a long time. Goodbye.\n")
    :too_long | :stopped(_) | :closed | :aborted => {}
  }
}
