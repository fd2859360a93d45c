// Waiting for the deck to come to rest.
import net
import server/scenarios { checkpoint, wait }
import /src/main { with_server, with_speedup, with_stalled_deck }
import ./helpers {
  Sample, ask, finish_sending, listen, load_long, load_plain, log, run_script, send, start_script,
  status, status_in, wait_for_rest,
}

const caller_left = "error caller_left keep the connection open while you wait"

// ## How long a wait lasts

test "a wait gives up on time, whatever the speedup, and the tape plays on" with scenarios {
  with_speedup(each(1, 20), () => {
    expect ask("a", load_plain) == "ok"
    expect send("a", ["play", "wait 3"]) == ["ok"]  // The first reply isn't held back by the wait.
    started = checkpoint().at
    expect listen("a", 5s) == ["error timed_out the deck isn't at rest yet"]
    expect 2900 <= checkpoint().at - started <= 3100
    expect status().mode == "playing"
  })
}

test "a bare wait sits out a transfer that takes over an hour" with scenarios {
  with_server(() => {
    expect ask("a", `load {"length_mm":175000,"play_ips":1.875}`) == "ok"
    replies = run_script("a", ["transfer", "wait", "locate 0", "log"], 62m)
    expect replies[1].starts_with("ok ") and status_in(replies[1]).true_position_mm > 174_990
    expect replies[2] == "ok" and replies[3].contains(`"state":"done"`)
  })
}

test "a wait may be given up to 1,000,000 seconds" with scenarios {
  with_speedup(1000, () => {
    expect ask("a", `load {"length_mm":36000,"play_ips":1.875}`) == "ok"
    replies = run_script("a", ["transfer", "wait 7200", "locate 0", "wait 1000000", "wait 1000001"])
    expect replies[4] == "error bad_argument use wait [SECONDS], from 0 to 1000000"
    expect replies[0] == "ok" and status_in(replies[1]).true_position_mm > 35_990
    expect replies[2] == "ok" and status_in(replies[3]).true_position_mm < 1
    expect log().state == "done"
  })
}

type WaitLimit = Int where 0 <= it <= 1_000_000
type Doublings = Int where 0 <= it <= 31  // of a second, so up to 68 years

test "however much time passes, a wait only ends at its own limit, a stop or a departure" (
  limit: WaitLimit?,
  doublings: Doublings,
  does_leave: Bool,
) with scenarios {
  with_stalled_deck(() => {
    expect send("operator", [load_plain, "play"]) == ["ok", "ok"]
    script = start_script([if limit is some(seconds) { "wait {seconds}" } else { "wait" }])
    seconds_waited = 1 << doublings
    wait(1s * seconds_waited + 500ms, jumps: 100)

    if not does_leave { expect ask("latecomer", "stop") == "ok" }
    replies = finish_sending(script)
    if limit is some(seconds) and seconds <= seconds_waited {
      expect replies == ["error timed_out the deck isn't at rest yet"]
    } else if does_leave {
      expect replies == [caller_left]
    } else {
      expect replies.size == 1 and status_in(replies[0]).order == "stop"
    }
  })
}

// ## The lines behind a wait

test "the lines behind a wait are carried out after it times out" with scenarios {
  with_server(() => {
    expect ask("a", load_long) == "ok"
    replies = run_script("a", ["play", "wait 1", "stop", "wait"])
    expect replies[..3] == ["ok", "error timed_out the deck isn't at rest yet", "ok"]
    expect status_in(replies[3]).mode == "stopped" and status_in(replies[3]).order == "stop"
  })
}

test "the line after a wait isn't carried out until the deck is at rest" with scenarios {
  with_server(() => {
    expect send("a", [load_plain, "locate 2000", "wait", "play"]) == ["ok", "ok"]
    expect status().order == "locate"
    expect listen("a", 10s) is [arrival, "ok"]
      and 1999.5 <= status_in(arrival).true_position_mm <= 2000.5
    expect status().order == "play"
  })
}

// ## Other callers

test "a wait sees the deck stop, though another caller starts it again at once" with scenarios {
  with_server(() => {
    expect send("script", [load_plain, "locate 5000", "wait", "play"]) == ["ok", "ok"]
    arrival = status_in(ask("observer", "wait 30", 60s))
    expect arrival.mode == "stopped" and 4999.5 <= arrival.true_position_mm <= 5000.5
    expect status().order == "play"
  })
}

test "a wait reports its own reel, though another caller changes it at once" with scenarios {
  with_server(() => {
    expect send("script", [load_plain, "locate 5000", "wait", "unload", load_plain]) == ["ok", "ok"]
    expect 4999.5 <= status_in(ask("observer", "wait 30", 60s)).true_position_mm <= 5000.5
    expect status().true_position_mm == 0
  })
}

test "every open wait reports the same stop, whatever the callers do next" (
  scripts: [[Sample?; 4]; 3],
  is_stopped_early: Bool,
) with scenarios {
  with_server(() => {
    expect send("operator", [load_plain, "locate 2000"]) == ["ok", "ok"]
    for caller, script in scripts {
      lines = script.filter_map(step => step?.line)
      expect send("caller-{caller}", ["wait 10"] + lines, 100ms).is_empty()
    }

    if is_stopped_early { expect ask("operator", "stop") == "ok" }
    answers = List.filled_by(3, caller => status_in(listen("caller-{caller}", 11s)[0]))
    stop = answers[0]
    expect answers.all(answer => answer == stop) and stop.mode == "stopped" and stop.order == "stop"
    (least, most) = if is_stopped_early { (1, 1000) } else { (2000, 2000) }
    expect least <= stop.true_position_mm.to_int(:half_even) <= most
  })
}

// ## Callers that leave

test "a stop doesn't start the winds that a killed script had queued" with scenarios {
  with_server(() => {
    expect ask("b", load_long) == "ok"
    expect send("a", ["play", "wait", "wind forward", "wait", "wind back"]) == ["ok"]
    scenarios.close("a")
    wait(2s)
    expect status().mode == "playing"
    expect ask("b", "stop") == "ok"
    wait(5s)
    now = status()
    expect now.mode == "stopped" and now.order == "stop" and now.true_position_mm < 1000
  })
}

test "a wait that would have timed out doesn't start a killed script's wind" with scenarios {
  with_server(() => {
    expect ask("b", load_long) == "ok"
    expect send("a", ["play", "wait 3", "wind forward"]) == ["ok"]
    wait(1s)
    scenarios.close("a")
    wait(5s)
    expect status().order == "play" and status().speed_mm_s == 190.5
  })
}

test "a caller that closes its sending side is told that it left, and its locate goes on"
    with scenarios {
  with_server(() => {
    expect ask("b", load_long) == "ok"
    expect finish_sending(start_script(["locate 5000", "wait", "unload"])) == ["ok", caller_left]
    arrival = wait_for_rest("b")
    expect arrival.mode == "stopped" and 4999 <= arrival.true_position_mm <= 5001
    expect ask("b", "describe").starts_with(`ok {"length_mm":360000,`)
  })
}

test "a wait that finds the deck at rest is answered, though its caller has left" with scenarios {
  with_server(() => {
    expect ask("b", load_long) == "ok"
    replies = finish_sending(start_script(["wait", "play", "status"]))
    expect replies.size == 3 and replies[1] == "ok"
    expect status_in(replies[0]).mode == "stopped" and status_in(replies[2]).order == "play"
  })
}

test "a caller that leaves doesn't disturb another's wait, or the lines behind it" with scenarios {
  with_server(() => {
    expect ask("b", load_long) == "ok"
    expect send("a", ["play", "wait", "wind forward 250"]) == ["ok"]
    Net.close(start_script(["wait", "wind back"]))
    wait(2s)
    expect ask("b", "stop") == "ok"
    expect listen("a") is [arrival, "ok"] and status_in(arrival).mode == "stopped"
    wait(3s)
    expect status().order == "wind" and status().speed_mm_s == 250
  })
}

test "a caller that has left is served up to its first wait that has to wait" with scenarios {
  with_server(() => {
    replies = finish_sending(start_script(["wait", load_plain, "wait", "play", "wait", "stop"]))
    expect replies[..2] == ["error no_reel no reel is loaded", "ok"]
    expect status_in(replies[2]).mode == "stopped" and replies[3..] == ["ok", caller_left]
    expect status().order == "play"
  })
}

test "a caller that stays may queue more behind a wait than one that leaves" with scenarios {
  with_server(() => {
    expect ask("b", load_plain) == "ok"
    script = start_script(["locate 2000", "wait", "play".pad_end(262_144)])
    wait(3s)
    replies = finish_sending(script)
    expect replies.size == 3 and status_in(replies[1]).mode == "stopped" and replies[2] == "ok"
    expect status().order == "play"
  })
}

type Departure = close | reset | finish_sending
type Percent = Int where 0 <= it < 100
type WaitSeconds = Int where 0 <= it <= 4

test "nothing behind a wait is carried out once its caller has left" (
  queued: [Sample; 3],
  departure: Departure,
  seconds: WaitSeconds,
  percent_waited: Percent,
  is_stopped_early: Bool,
) with scenarios {
  with_server(() => {
    // The locate takes over 2 s, so the wait may end either way, but not before its caller leaves.
    expect send("operator", [load_plain, "locate 2000"]) == ["ok", "ok"]
    script = start_script(["wait {seconds}", queued[0].line, queued[1].line, queued[2].line])
    delay_ms = min(seconds, 2) * 10 * percent_waited
    if delay_ms > 0 { wait(Duration.from_ms(delay_ms)) }
    match departure {
      :close => Net.close(script)
      :reset => net.reset(script)
      :finish_sending => expect finish_sending(script) == [caller_left]
    }

    if is_stopped_early { expect ask("operator", "stop") == "ok" }
    arrival = wait_for_rest("operator")
    if not is_stopped_early { expect 1999.5 <= arrival.true_position_mm <= 2000.5 }
    wait(5s)
    expect status() == arrival
  })
}

test "a caller that leaves just as the deck stops gets all of its lines or none" with scenarios {
  with_server(() => {
    var reply_counts = List<Int>()
    for ticks in 20..40 {
      expect ask("operator", load_plain) == "ok"
      script = start_script(["locate 1", "wait", "unload"])
      wait(8ms * ticks)
      Net.shutdown(script)
      just_after = ask("operator", "status")
      replies = finish_sending(script)
      if just_after == "error no_reel no reel is loaded" {
        expect replies.size == 3 and status_in(replies[1]).mode == "stopped"
      } else {
        expect replies == ["ok", caller_left]
        expect wait_for_rest("operator").mode == "stopped"
        expect ask("operator", "unload") == "ok"
      }

      reply_counts.push_unique(replies.size)
    }

    expect reply_counts == [2, 3]  // It left both before the stop and after it.
  })
}
