// What the scripts share. `stet test --scripts` gives each of them the built server's path in
// PROGRAM, and a free port in PORT.
import exec
import net
import settings
import server/listener { Connection }

pub fn port() -> net.Port { settings.port("PORT") else panic("PORT isn't set") }

pub fn server_command(arguments: [Text]) -> Command {
  program = Env.get("PROGRAM") else panic("PROGRAM isn't set")
  exec.any_program(program, arguments)
}

// Returns once the server is listening. `memory` limits its memory, as in "16M".
pub fn start_server(memory: Setting? = none) -> exec.Child {
  var options = exec.Start { output: :pipe, error: :inherit }
  if memory is some(size) {
    options.settings = [exec.EnvVar { name: "STET_MEMORY", value: size }]
  }

  :started(server) = exec.start(server_command(["--listen", "127.0.0.1:{port()}"]), options)
    else panic("the server didn't start")
  if Exec.stream(server, :output)?.next() is none { panic("the server didn't start") }
  server
}

pub fn stop_server(server: exec.Child) {
  if exec.stop(server, :term, 10s) is not :exited(0) { panic("the server didn't stop cleanly") }
}

// The connection is closed when the task that opened it ends.
pub fn connect() -> Connection {
  listener.wrap_outgoing(net.connect("127.0.0.1", port()).into_id(), 30s)
}

// Reads up to the next line that begins with `text`.
pub fn wait_for(edit player: Connection, text: Str) {
  while not player.read_line(1024).starts_with(text) {}
}

// Pairs two players on this word. The first gets the outside.
pub fn start_duel(edit first: Connection, edit second: Connection, word: Str = "") {
  first.send("play {word}\n")
  wait_for(edit first, "Waiting for a rival")
  second.send("play {word}\n")
  wait_for(edit second, "You have a rival")
}
