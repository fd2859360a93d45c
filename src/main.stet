// deck --listen HOST:PORT [--speedup N]
//
// A simulated reel-to-reel deck, driven over TCP. README.md lists its commands.

import cli
import net
import tasks
import server/listener
import ./callers { Callers }
import ./metronome { Speedup }
import ./state { Shared }
import ./talk

data Options is cli.Cli {
  listen: net.Address,   // where callers connect
  speedup: Speedup = 1,  // how many times faster than real time the deck runs
}

// The exit code is 2 for a bad option, and 1 for any other failure.
fn main() {
  Options { listen: address, speedup } = cli.read<Options>("deck")
  with Shared = state.new(), Callers = callers.new() {
    has_listened = listener.serve(
      address.host,
      address.port,
      talk.options,
      port => Console.line("listening on {address.line_with_port(port)}"),
      connection => talk.handle_connection(edit connection),
      talk.send_goodbye,
      background: () => metronome.run(speedup),
    )
    if not has_listened { tasks.quit(1) }
  }
}
