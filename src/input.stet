// Waits for a player's next line or notice, for no longer than they may be silent.
import server/listener { Connection }
import ./hall { PlayerId }

const max_line_size = 256

pub type Input =
  | line(List<u8>)
  | part_of_long_line  // It's too long to be a command, and what has come of it was dropped.
  | end_of_long_line
  | notice  // Any part of a line is kept for the next call.

pub type Reader { is_in_long_line: Bool = false }

pub fn Reader.new() -> Reader { Reader {} }

pub fn Reader.next(edit self, edit connection: Connection, id: PlayerId) -> Input {
  if not wait_for_line(edit connection, id) { return :notice }

  // This has no need to wait. Unlike `read_line`, it lets other tasks run between a burst's lines.
  next = connection.read_line_or(
    max_line_size,
    hall.doorbell(id),
    () => hall.has_notices(id),
  ) catch :too_long {
    // `skip_line` would wait for the rest, and meanwhile the player would get no notices.
    connection.skip(connection.buffered().find_or_end('\n'))
    @is_in_long_line = true
    return :part_of_long_line
  }

  line = next else return :notice
  if replace(edit @is_in_long_line, false) { :end_of_long_line } else { :line(line) }
}

// Returns false if a notice comes first. Each wait has the whole of `idle_timeout`, so the half
// hour starts afresh with any byte from the player, and with the verdict that ends their duel. No
// other notice comes unasked to a player who is then outside a duel.
fn wait_for_line(edit connection: Connection, id: PlayerId) -> Bool {
  while needs_more(connection.buffered()) {
    // In a duel only the turn's clock counts, or a long wait for a rival would cut a turn short.
    timeout = if hall.is_seated(id) { forever } else { connection.idle_timeout }
    match connection.wait_for_more_input_or(
      hall.doorbell(id),
      timeout,
      () => hall.has_notices(id),
    ) {
      :input => {}
      :condition_met => return false
      :timed_out => fail listener.EndReason.idle
    }
  }

  true
}

// Whether reading a line from this input may have to wait. The extra byte is for a CR.
fn needs_more(input: [u8]) -> Bool { input.size <= max_line_size + 1 and not input.has('\n') }
