// Starts the built server with bad options, and on a port that's in use.
import exec
import ./support/harness { port, server_command, start_server, stop_server }

fn main() {
  // The build that scripts are given follows the message with a stack trace.
  complaint = expect_exit([], 2)
  if not complaint.starts_with("error: --listen is needed\n") { panic("it said: {complaint}") }
  _ = expect_exit(["--listen", "nonsense"], 2)

  server = start_server()
  _ = expect_exit(["--listen", "127.0.0.1:{port()}"], 1)
  stop_server(server)
}

// Returns what the program wrote to standard error.
fn expect_exit(arguments: [Text], code: Int) -> Text {
  run = exec.run(server_command(arguments), timeout: 10s)
  if run.code() != code { panic("with {arguments}, it exited with {run.code()}") }
  run.error.utf8_lossy()
}
