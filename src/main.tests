// These tests run the real main on a simulated network and clock, so a wait takes no time and a
// race can be repeated. This file starts the server, and tests what main itself sets up. The scenes
// about each command are in scenes/.
import server/scenarios { checkpoint, send_sigterm, wait }
import ./scenes/helpers { ask, load_plain, send, status }

pub fn with_server(scenario: fn()) { with_speedup(1, scenario) }

pub fn with_speedup(speedup: Int, scenario: fn()) {
  scenarios.run(main, settings: ["--listen", "127.0.0.1:8090", "--speedup", "{speedup}"], scenario)
}

// The server without its metronome. No order ever ends, so years can pass without their ticks.
pub fn with_stalled_deck(scenario: fn()) { scenarios.run(serve_stalled_deck, scenario) }

fn serve_stalled_deck() -> u8 {
  with Shared = state.new(), Callers = callers.new() {
    has_listened = listener.serve(
      "127.0.0.1",
      scenarios.port,
      talk.options,
      _ => {},
      connection => talk.handle_connection(edit connection),
      talk.send_goodbye,
    )
    if has_listened { 0 } else { 1 }
  }
}

test "the tape keeps time with the clock, or with a multiple of it" with scenarios {
  speedup = each(1, 20)
  with_speedup(speedup, () => {
    expect ask("a", load_plain) == "ok"
    wait(5s)  // Time at rest isn't made up for later.
    expect ask("a", "play") == "ok"
    started = checkpoint().at
    wait(10s)
    now = status()
    expect now.mode == "playing" and now.speed_mm_s == 190.5

    // Each reply takes the test 100 ms to read, and the tape needs about 50 ms to get going.
    expected_um = (checkpoint().at - started) * 1905 / 10 * speedup
    expect (now.true_position_mm.units - expected_um).abs() <= 20_000 * speedup
  })
}

test "a shutdown doesn't wait for a caller, or for the tape" with scenarios {
  with_server(() => {
    expect ask("a", load_plain) == "ok"
    expect send("a", each("play", "stop", "play\nwait").lines()) == ["ok"]
    since = checkpoint()
    send_sigterm()
    expect since.exit_codes() == [0]
    elapsed_ms = checkpoint().at - since.at
    expect elapsed_ms < 1000
  })
}
