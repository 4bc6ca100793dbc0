// Handles one connection: it runs the player's commands, and sends them their notices.
import net
import shared_state
import tasks
import server/listener
import ./board { Ink }
import ./command
import ./hall { Hall, PlayerId, Shared }
import ./player_sockets { PlayerSockets }
import ./screen

const max_line_size = 256
const connection_memory = 128 << 10  // A client that types far ahead was measured at under 96 KB.

pub const options: listener.Options = listener.Options {
  idle_timeout: 30m,
  shutdown_timeout: 4s,
  evict_when_full: :never,  // A player who is still reading the welcome keeps their place too.
  files_per_connection: 0,
  memory_per_connection: connection_memory,
  limits: tasks.Limits { cpu: :per_slice(10s), memory: connection_memory },
}

// The listener lets in as many connections as it thinks will fit. If each could use more than that,
// a crowd could exhaust the server's memory, and then anyone's duel might be cut off.
expect options.limits.memory <= options.memory_per_connection

// However the connection ends, even in a panic, its Guest is dropped and leaves the hall.
unique type Guest { id: PlayerId } cleanup leave(id)

fn leave(id: PlayerId) {
  claim before Hall.end_match(_, _, _, _) { last listener.is_stopping() returned false }

  PlayerSockets.remove(id)

  // A shutdown sends players away one by one, which mustn't give the duel to whoever goes last.
  if listener.is_stopping() { return }
  shared_state.change(Shared, (state, tx) => state.leave(edit tx, id))
}

pub fn handle_connection(edit connection: listener.Connection) {
  guest = Guest { id: shared_state.change(Shared, (state, _) => state.enter()) }
  PlayerSockets.add(guest.id, connection.socket)
  connection.send(screen.welcome)
  var ink = Ink.plain
  run_commands(edit connection, guest.id, edit ink) catch :draining {
    // The listener may have canceled this task. What it sends here fits in the shutdown's time.
    _ = tasks.uncanceled(500ms, () => send_notices(edit connection, guest.id, ink))
    fail listener.EndReason.draining
  }
}

// Returns when the player quits.
fn run_commands(edit connection: listener.Connection, id: PlayerId, edit ink: Ink) {
  // Once a shutdown has begun, no duel starts, moves on or ends.
  claim before Hall.start_match(_, _, _, _) { last listener.is_stopping() returned false }
  claim before Hall.take_turn(_, _, _, _, _) { last listener.is_stopping() returned false }
  claim before Hall.end_match(_, _, _, _) { last listener.is_stopping() returned false }

  var is_in_long_line = false
  var kept_until = Clock.monotonic()  // No silence closes the connection before this.
  loop {
    has_duel_ended = send_notices(edit connection, id, ink)
    if has_duel_ended { kept_until = Clock.monotonic() + options.idle_timeout }
    line = next_line(edit connection, id, kept_until, edit is_in_long_line) else continue
    if line.trim().is_empty() { continue }

    // In a shutdown a rival may have been sent away already, and couldn't hear what came of these.
    request = command.parse(line)
    if request is some(:play(_) | :solo(_, _) | :move(_) | :resign) and listener.is_stopping() {
      fail listener.EndReason.draining
    }

    // People type these lines, so a slip doesn't close the connection.
    match request {
      some(:play(word)) => shared_state.change(Shared, (state, tx) => state.play(edit tx, id, word))
      some(:solo(level, end)) =>
        shared_state.change(Shared, (state, tx) => state.solo(edit tx, id, level, end))
      some(:move(move)) => shared_state.change(Shared, (state, tx) => state.move(edit tx, id, move))
      some(:say(remark)) => hall.say(id, remark)
      some(:look) => shared_state.change(Shared, (state, tx) => state.look(edit tx, id))
      some(:resign) => shared_state.change(Shared, (state, tx) => state.resign(edit tx, id))
      some(:color(is_on)) => {
        ink = if is_on { :ansi } else { :plain }
        connection.send(if is_on { "Color is on.\n" } else { "Color is off.\n" })
      }
      some(:rules) => connection.send(screen.rules())
      some(:help) => connection.send(screen.help)
      some(:quit) => {
        _ = send_notices(edit connection, id, ink)  // A verdict may have come with this line.
        return connection.send("Goodbye.\n")
      }
      none => connection.send(screen.not_a_command)
    }
  }
}

// Empties the player's outbox, even of what joins it meanwhile. Returns whether that had a verdict.
fn send_notices(edit connection: listener.Connection, id: PlayerId, ink: Ink) -> Bool {
  var has_duel_ended = false
  loop {
    for notice in shared_state.change(Shared, (state, _) => state.take_notices(id)) {
      if notice is :ended(_, _, _) { has_duel_ended = true }
      connection.send(screen.notice_text(ink, notice))
    }

    connection.flush()  // Or replies to a client that types ahead would pile up in its memory.
    if not has_notices(id) { break }
  }

  connection.mark_idle()  // A shutdown doesn't wait for a connection that is between commands.
  has_duel_ended
}

// Returns none if there's no line yet, as when a notice comes first, or if the line was too long to
// be a command.
fn next_line(
  edit connection: listener.Connection,
  id: PlayerId,
  kept_until: MonotonicTime,
  edit is_in_long_line: Bool,
) -> List<u8>? {
  // In a duel only the turn's clock counts, or a long wait for a rival would cut a turn short.
  is_seated = shared_state.read(Shared, state => state.is_seated(id))
  grace = kept_until - Clock.monotonic()
  connection.idle_timeout = if is_seated or grace > 0s { forever } else { options.idle_timeout }

  // The listener counts silence from the last input, which may be long before a duel's end. So its
  // timeout is off for a while after one, and this wait ends in time to turn it on again.
  if not is_seated and grace > 0s and needs_more(connection.buffered()) {
    _ = connection.wait_for_more_input_or(hall.doorbell(id), grace, () => has_notices(id))
    return none
  }

  line = connection.read_line_or(
    max_line_size,
    hall.doorbell(id),
    () => has_notices(id),
  ) catch :too_long {
    // Drop just what has arrived. `skip_line` would wait for the rest, and meanwhile the player
    // would get no notices, and keep a duel's endless timeout after the duel.
    connection.skip(connection.buffered().find_or_end('\n'))
    is_in_long_line = true
    none
  }

  if line is none or not is_in_long_line { return line }
  is_in_long_line = false
  connection.send(screen.not_a_command)
  none
}

// Whether reading a line from this input may have to wait. The extra byte is for a CR.
fn needs_more(input: [u8]) -> Bool { input.size <= max_line_size + 1 and not input.has('\n') }

fn has_notices(id: PlayerId) -> Bool { shared_state.read(Shared, state => state.has_notices(id)) }

// The listener calls this whenever a connection ends, unless handle_connection returned normally.
pub fn send_goodbye(socket: net.Conn, reason: listener.EndReason) {
  match reason {
    :full => _ = Net.write(socket, "The server is full. Try again later.\n")
    :draining => _ = Net.write(socket, "The server is shutting down. Goodbye.\n")
    :idle => _ = Net.write(socket, "You've been quiet for a long time. Goodbye.\n")
    :too_long | :stopped(_) | :closed | :aborted => {}
  }
}
