// Tells whether a player's socket has room for a remark. Their connection takes no commands while
// it waits to write, and is cut off if that lasts a minute, so a rival mustn't be able to fill it.
import net
import sockets
import ./hall { PlayerId }

pub shared port Watched = SocketTable { add, remove, get }

pub type SocketTable { sockets: Map<PlayerId, net.ConnId> = Map() }

pub fn new() -> SocketTable { SocketTable {} }

fn SocketTable.add(edit self, id: PlayerId, socket: net.ConnId) { @sockets[id] = socket }

fn SocketTable.remove(edit self, id: PlayerId) { @sockets.swap_remove(id) }

fn SocketTable.get(self, id: PlayerId) -> net.ConnId? { @sockets.get(id) }

// Remarks may take up half of what a socket holds, and the rest is kept for the duel itself. A
// connection that has ended has no room.
pub fn has_room(id: PlayerId) -> Bool {
  socket = Watched.get(id) else return false
  Net.unacked_bytes(socket) < capacity(socket) / 2
}

// How much can be written to a peer who isn't reading, before a write has to wait.
fn capacity(socket: net.ConnId) -> Int {
  :ok(:number(buffer)) = Sockets.get_option(socket, :send_buffer) else return 0
  usable = buffer / 2  // The system's overhead may take the other half.
  match Sockets.get_option(socket, :unsent_limit) {
    :ok(:number(limit)) if limit > 0 => min(usable, limit)  // The listener sets one where it can.
    else => usable
  }
}
