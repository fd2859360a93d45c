// These tests run the real main on a simulated network and clock, so a wait takes no time and a
// race can be repeated.
import tasks
import server/scenarios { checkpoint, send_sigterm, write_bytes }

fn with_server(scenario: fn()) {
  scenarios.run(main, settings: ["--listen", "127.0.0.1:8090"], scenario)
}

// Sends a line on the named connection, which stays open, and returns what arrives within a second.
fn ask(connection: Str, line: Str) -> Text {
  write_bytes(connection, "{line}\n", 1s).bytes().utf8_lossy().trim_suffix("\n")
}

const load_plain = `load {"length_mm":100000}`

test "callers share one deck, which holds one reel at a time" with scenarios {
  with_server(() => {
    expect ask("a", "describe") == "error no_reel no reel is loaded"
    expect ask("a", load_plain) == "ok"
    expect ask("b", "describe").starts_with(`ok {"length_mm":100000,"thickness_um":50,`)
    expect ask("b", load_plain) == "error already_loaded unload the current reel first"
    expect ask("b", "unload") == "ok"
    expect ask("a", "unload") == "error no_reel no reel is loaded"
  })
}

test "of the callers who load at once, just one succeeds" with scenarios {
  with_server(() => {
    replies = simulate(only: [], () => tasks.map_index(3, i => ask("caller-{i}", load_plain)))
    expect replies.count(reply => reply == "ok") == 1
    expect replies.count(reply => reply.starts_with("error already_loaded")) == 2
  })
}

test "a bad description is refused with the reason, on one line" with scenarios {
  with_server(() => {
    expect ask("a", `load {"length_mm":0}`)
      == `error bad_argument "length_mm": must be 1 to 5000000`
    reply = ask("a", `load {"length_mm":9,"a\nok":1}`)
    expect reply.starts_with("error bad_argument ") and not reply.has('\n')
    expect ask("a", "unload now") == "error bad_argument this command takes no argument"
    expect ask("a", "describe") == "error no_reel no reel is loaded"
  })
}

test "a reel that couldn't be braked without overstraining its tape is refused" with scenarios {
  with_server(() => {
    heavy = `load {"length_mm":1000,"hub_diameter_mm":30,"max_tension_mn":100}`
    expect ask("a", heavy) == "error too_heavy these reels can't be moved within that tension"
    expect ask("a", "describe") == "error no_reel no reel is loaded"
  })
}

test "a line that isn't a command closes the connection" with scenarios {
  with_server(() => {
    reply = write_bytes("a", "eject\n{load_plain}\n", 1s)
    expect reply.bytes() == "error unknown_command goodbye\n"
    expect reply.is_closed()
    expect ask("b", "describe") == "error no_reel no reel is loaded"
  })
}

test "a shutdown doesn't wait for an idle caller" with scenarios {
  with_server(() => {
    expect ask("a", load_plain) == "ok"
    since = checkpoint()
    send_sigterm()
    expect since.exit_codes() == [0]
    elapsed_ms = checkpoint().at - since.at
    expect elapsed_ms < 1000
  })
}
