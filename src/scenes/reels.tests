// Describing, loading and unloading a reel.
import tasks
import server/scenarios { wait }
import /src/main { with_server }
import ./helpers { ask, load_plain, send, status }

// ## Loading

test "callers share one deck, which holds one reel at a time" with scenarios {
  with_server(() => {
    expect ask("a", "describe") == "error no_reel no reel is loaded"
    expect ask("a", load_plain) == "ok"
    expect ask("b", "describe").starts_with(`ok {"length_mm":100000,"thickness_um":50,`)
    expect ask("b", load_plain) == "error already_loaded unload the current reel first"
    expect ask("b", "unload") == "ok"
    expect ask("a", "unload") == "error no_reel no reel is loaded"
  })
}

test "a new reel is at its start, and at rest" with scenarios {
  with_server(() => {
    for command in ["status", "passes", "play", "stop", "wind back", "locate 0", "wait"] {
      expect ask("a", command) == "error no_reel no reel is loaded"
    }

    expect ask("a", `load {"length_mm":762000}`) == "ok"
    expect ask("a", "status")
      == `ok {"mode":"stopped","order":"stop","position_mm":0.000,"uncertainty_mm":0.000,`
        + `"true_position_mm":0.000,"counter_mm":0.000,"speed_mm_s":0.000,"tension_mn":500,`
        + `"muted":true,"supply":{"diameter_mm":248.004,"inertia_g_cm2":51543,"rpm":0.000},`
        + `"take_up":{"diameter_mm":114.000,"inertia_g_cm2":20000,"rpm":0.000}}`
  })
}

test "of the callers who load at once, just one succeeds" with scenarios {
  with_server(() => {
    replies = simulate(only: [], () => tasks.map_index(3, i => ask("caller-{i}", load_plain)))
    expect replies.count(reply => reply == "ok") == 1
    expect replies.count(reply => reply.starts_with("error already_loaded")) == 2
  })
}

test "a reel that couldn't be braked without overstraining its tape is refused" with scenarios {
  with_server(() => {
    heavy = `load {"length_mm":1000,"hub_diameter_mm":30,"max_tension_mn":100}`
    expect ask("a", heavy) == "error too_heavy these reels can't be moved within that tension"
    expect ask("a", "describe") == "error no_reel no reel is loaded"
  })
}

// ## Descriptions

test "a description comes back whole, and the defaults are those in README.md" with scenarios {
  with_server(() => {
    full = `{"length_mm":9000,"thickness_um":35,"width_um":12700,"hub_diameter_mm":60,`
      + `"empty_inertia_g_cm2":900,"max_tension_mn":800,"play_ips":1.875,"fragile":[`
      + `{"from_mm":7,"to_mm":8,"max_speed_mm_s":9},{"from_mm":1,"to_mm":7,"max_speed_mm_s":2}],`
      + `"splices_mm":[5,3,5],"splice_speed_mm_s":70,`
      + `"restricted":[{"from_mm":9000,"to_mm":9000},{"from_mm":0,"to_mm":4}]}`
    expect send("a", ["load {full}", "describe", "unload"]) == ["ok", "ok {full}", "ok"]

    expect ask("a", load_plain) == "ok"
    expect ask("a", "describe")
      == `ok {"length_mm":100000,"thickness_um":50,"width_um":6350,"hub_diameter_mm":114,`
        + `"empty_inertia_g_cm2":20000,"max_tension_mn":1500,"play_ips":7.500,"fragile":[],`
        + `"splices_mm":[],"splice_speed_mm_s":400,"restricted":[]}`
  })
}

test "a bad description is refused with the reason, on one line" with scenarios {
  with_server(() => {
    expect ask("a", `load {"length_mm":0}`)
      == `error bad_argument "length_mm": must be 1 to 5000000`
    reply = ask("a", `load {"length_mm":9,"a\nok":1}`)
    expect reply.starts_with("error bad_argument ") and not reply.has('\n')
    expect ask("a", "unload now") == "error bad_argument this command takes no argument"
    expect ask("a", "describe") == "error no_reel no reel is loaded"
  })
}

test "the play speed is a number, and has to be a standard one" with scenarios {
  with_server(() => {
    expect ask("a", `load {"length_mm":9000,"play_ips":7}`)
      == `error bad_argument "play_ips": must be 1.875, 3.75, 7.5, 15 or 30`
    expect send("a", [`load {"length_mm":9000,"play_ips":3.75}`, "play"]) == ["ok", "ok"]
    expect status().speed_mm_s == 95.25
  })
}

test "marks that aren't on the tape are refused, and so is a misspelled field" with scenarios {
  with_server(() => {
    for marks in [
      `"fragile":[{"from_mm":5,"to_mm":4,"max_speed_mm_s":1}]`,
      `"fragile":[{"from_mm":5,"to_mm":10,"max_speed_mm_s":1}]`,
      `"fragile":[{"from_mm":1,"to_mm":2,"max_speed_mm_s":0}]`,
      `"fragile":[{"from_mm":1,"to_mm":2}]`,
      `"fragil":[]`,
      `"restricted":[{"from_mm":1,"to_mm":2,"too_mm":8}]`,
      `"restricted":[{"from_mm":1,"to_mm":8,"to_mm":2}]`,
      `"restricted":[{"from_mm":5,"to_mm":4}]`,
      `"restricted":[{"from_mm":5,"to_mm":10}]`,
      `"fragile":null`,
      `"splices_mm":[10]`,
      `"splices_mm":[1],"splices_mm":[]`,
      `"splices_mm":[` + "1,".repeat(1000) + "1]",
    ] {
      expect ask("a", `load {"length_mm":9,` + marks + "}").starts_with("error bad_argument ")
    }

    expect ask("a", `load {"length_mm":9,"splices_mm":[0,9]}`) == "ok"
  })
}

// ## Unloading

test "a wind carries on after its caller leaves, and the reel stays on till it stops"
    with scenarios {
  with_server(() => {
    expect ask("a", load_plain) == "ok"
    expect ask("a", "wind forward 2000") == "ok"
    scenarios.close("a")
    wait(5s)
    expect status().speed_mm_s == 2000 and status().take_up.rpm > status().supply.rpm
    expect ask("b", "wind back 100") == "ok"
    wait(3s)
    expect status().speed_mm_s == -100
    expect ask("b", "unload") == "error moving stop the tape first"
    expect ask("b", "stop") == "ok"
    wait(1s)
    expect ask("b", "unload") == "ok"
  })
}

test "a reel can't be unloaded while it's settling" with scenarios {
  with_server(() => {
    expect send("a", [load_plain, "wind forward 1"]) == ["ok", "ok"]
    expect ask("a", "stop") == "ok"
    expect ask("a", "unload") == "error moving stop the tape first"
    wait(200ms)
    expect ask("a", "unload") == "ok"
  })
}

test "if callers start the tape and unload it at once, just one of the two happens" with scenarios {
  with_server(() => {
    expect ask("a", load_plain) == "ok"
    lines = ["play", "unload", "wind forward"]
    replies = simulate(only: [], () => tasks.map_index(3, i => ask("caller-{i}", lines[i])))
    no_reel = "error no_reel no reel is loaded"
    if replies[1] == "ok" {
      expect replies[0] == no_reel and replies[2] == no_reel and ask("a", "status") == no_reel
    } else {
      expect replies == ["ok", "error moving stop the tape first", "ok"]
      wait(1s)  // If the second order replaced the first, the deck settles in between.
      expect status().speed_mm_s > 0
    }
  })
}
