// Which lines are read, and when a connection is closed.
import server/scenarios { wait, write_bytes }
import /src/main { with_server }
import ./helpers { ask, exchange, listen, load_plain, send, status, status_in }

test "with no reel, a line that can't be read is refused for that first" with scenarios {
  with_server(() => {
    for line in [`mark {}`, "transfer 9 5", "wait x"] {
      expect ask("a", line).starts_with("error bad_argument ")
    }

    expect ask("a", "transfer 5 9") == "error no_reel no reel is loaded"
    expect ask("a", "mark " + " ".repeat(262_144) + `{}`)
      == "error too_long a line may have at most 262144 bytes"
    expect ask("a", "status") == "error no_reel no reel is loaded"
  })
}

test "a line that isn't a command closes the connection" with scenarios {
  with_server(() => {
    heard = exchange("a", [each("eject", "PLAY", "", " "), load_plain])
    expect heard.replies == ["error unknown_command goodbye"] and heard.is_closed
    expect ask("b", "describe") == "error no_reel no reel is loaded"
  })
}

test "a line that's cut off by a disconnect isn't carried out" with scenarios {
  with_server(() => {
    expect ask("a", load_plain) == "ok"
    _ = write_bytes("a", "wind forward", 1s)  // The rest would have been a safe speed.
    scenarios.close("a")
    wait(1s)
    expect status().order == "stop" and status().true_position_mm == 0
  })
}

test "a line may have 256 KiB, and a longer one closes the connection" with scenarios {
  with_server(() => {
    expect ask("a", load_plain.pad_end(262_144)) == "ok"
    heard = exchange("a", ["play".pad_end(262_145)])
    expect heard.replies == ["error too_long a line may have at most 262144 bytes"]
    expect heard.is_closed and status().order == "stop"
  })
}

test "a connection that's silent for 60 s is closed, unless it's in a wait" with scenarios {
  with_server(() => {
    expect send("waiting", [load_plain, "play", "wait"]) == ["ok", "ok"]
    expect ask("silent", "play") == "ok"
    expect not exchange("silent", [], 59s).is_closed
    expect exchange("silent", [], 2s).is_closed

    expect ask("operator", "stop") == "ok"
    expect listen("waiting") is [reply] and status_in(reply).mode == "stopped"
  })
}
