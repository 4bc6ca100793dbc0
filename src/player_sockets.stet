// The socket of each player who is connected, so that their rival's task can see how full it is.
import net
import sockets
import ./hall { PlayerId }

pub shared port PlayerSockets = SocketTable { add, remove, get }

pub type SocketTable { sockets: Map<PlayerId, net.ConnId> = Map() }

pub fn new() -> SocketTable { SocketTable {} }

fn SocketTable.add(edit self, id: PlayerId, socket: net.ConnId) { @sockets[id] = socket }

fn SocketTable.remove(edit self, id: PlayerId) { @sockets.swap_remove(id) }

fn SocketTable.get(self, id: PlayerId) -> net.ConnId? { @sockets.get(id) }

// How much can be written to a peer who isn't reading, before a write has to wait.
pub fn capacity(socket: net.ConnId) -> Int {
  :ok(:number(buffer)) = Sockets.get_option(socket, :send_buffer) else return 0
  usable = buffer / 2  // The system's overhead may take the other half.
  match Sockets.get_option(socket, :unsent_limit) {
    :ok(:number(limit)) if limit > 0 => min(usable, limit)  // The listener sets one where it can.
    else => usable
  }
}
