// Transferring a passage, and its log.
import tasks
import server/scenarios { wait }
import /src/main { with_server, with_speedup }
import /src/report { LoggedPart }
import ./helpers {
  Sample, ask, clean_reply, finish, is_at_rest, listen, load_heavy, load_long, load_marked,
  load_plain, log, play_beyond, run_script, send, status, status_in, summary, wait_for_rest, watch,
}

// ## Playing the passage

test "a transfer runs over its passage once, and comes to rest just after it" with scenarios {
  with_speedup(1000, () => {
    expect ask("a", load_marked) == "ok"
    rest = finish("transfer 30000 40000")
    expect rest.order == "stop" and 40_000 <= rest.true_position_mm <= 40_120
    expect ask("b", "log") == clean_reply(30_000, 40_000, own: false)
    expect ask("a", "passes")
      == `ok [{"from_mm":0,"to_mm":41000,"passes":1},{"from_mm":41000,"to_mm":360000,"passes":0}]`
  })
}

test "a reel that's slow to brake gets the run-up and run-out that it needs" with scenarios {
  with_speedup(1000, () => {
    expect ask("a", load_heavy) == "ok"
    _ = finish("transfer 100000 101000")
    expect summary(log()) == "100000-101000 done clean"
    expect ask("a", "passes")
      == `ok [{"from_mm":0,"to_mm":105000,"passes":1},{"from_mm":105000,"to_mm":360000,"passes":0}]`
  })
}

test "a transfer takes over from a wind, and is one order until its last stop" with scenarios {
  with_speedup(each(1, 10), () => {
    expect send("a", [load_marked, "wind forward"]) == ["ok", "ok"]
    while status().true_position_mm <= 5000 {}
    expect ask("a", "transfer 1000 2000") == "ok"
    expect send("b", ["wait"], 100ms).is_empty()

    var now = status(), was_heard = false
    while now.order == "transfer" {
      expect now.muted or 995 <= now.true_position_mm <= 2005
      if not now.muted { was_heard = true }
      now = status()
    }

    expect was_heard and now.mode == "stopped" and 2000 <= now.true_position_mm <= 2120
    expect listen("b") is [reply] and status_in(reply) == now
    expect summary(log()) == "1000-2000 done clean"
  })
}

test "the status is muted as soon as a transfer replaces play" with scenarios {
  with_server(() => {
    expect send("a", [load_plain, "play"]) == ["ok", "ok"]
    expect not status().muted
    replies = run_script("a", ["transfer 5000 6000", "status"], 1s)
    now = status_in(replies[1])
    expect replies[0] == "ok" and now.order == "transfer" and now.speed_mm_s == 190.5 and now.muted
  })
}

test "a bad transfer is refused, and changes nothing" with scenarios {
  with_speedup(1000, () => {
    for line in ["transfer", "transfer 1 2", "log"] {
      expect ask("a", line) == "error no_reel no reel is loaded"
    }

    expect ask("a", load_marked) == "ok"
    rest = finish("transfer 30000 40000")
    for argument in ["5 5", "9 5", "5", "1.5 9", "-1 9", "1 2 3", "0 5000001"] {
      expect ask("a", "transfer {argument}")
        == "error bad_argument use transfer [FROM TO], in whole millimetres, with FROM below TO"
    }

    expect ask("a", "transfer 0 360001") == "error past_end that cue is past the end of the tape"
    expect ask("a", "log 1") == "error bad_argument this command takes no argument"
    expect status() == rest and ask("a", "log") == clean_reply(30_000, 40_000, own: true)
    expect finish("transfer 359000 360000").true_position_mm > 359_999
  })
}

// ## The log

test "the log shows where play was slowed or muted, and when" with scenarios {
  with_speedup(1000, () => {
    expect ask("a", load_marked) == "ok"
    _ = finish("transfer 10000 130000")
    expect summary(log()) == "10000-130000 done clean off_pitch clean muted clean"
    parts = log().parts
    expect 19_980 <= parts[1].from_mm <= 19_995 and 22_001 <= parts[1].to_mm <= 22_020
    expect 89_995 <= parts[3].from_mm <= 90_000 and 120_000 <= parts[3].to_mm <= 120_005
    for index, ms in [0, 52_400, 72_600, 429_500, 587_000] {
      expect (parts[index].at_s.units - ms).abs() <= 200
    }
  })
}

test "a transfer of the whole tape is off pitch at its ends, and at a splice" with scenarios {
  with_speedup(1000, () => {
    expect ask("a", `load {"length_mm":10000,"play_ips":30,"splices_mm":[5000]}`) == "ok"
    _ = finish("transfer")
    expect summary(log()) == "0-10000 done off_pitch clean off_pitch clean off_pitch"
    parts = log().parts
    expect parts[0].from_mm == 0 and parts[0].to_mm < 250
    expect 4750 <= parts[2].from_mm <= 4950 and 5050 <= parts[2].to_mm <= 5250
    expect parts[4].from_mm > 9750 and parts[4].to_mm == 10_000
  })
}

test "a bare transfer gets the same replies as one from the start to the end" with scenarios {
  with_speedup(1000, () => {
    bare = run_script("a", [load_long, "transfer", "wait", "log", "passes", "unload"])
    expect run_script("a", [load_long, "transfer 0 360000", "wait", "log", "passes", "unload"])
      == bare
    expect bare[3]
      == `ok {"from_mm":0,"to_mm":360000,"state":"done","parts":[`
        + `{"from_mm":0,"to_mm":11,"kind":"off_pitch","at_s":0.000},`
        + `{"from_mm":11,"to_mm":359985,"kind":"clean","at_s":0.112},`
        + `{"from_mm":359985,"to_mm":360000,"kind":"off_pitch","at_s":1889.744}],"own":true}`
  })
}

test "restricted tape is logged as muted, and so is the tape just beside it" with scenarios {
  with_speedup(1000, () => {
    expect ask("a", load_marked) == "ok"
    _ = finish("transfer 100000 110000")
    expect summary(log()) == "100000-110000 done muted"
    _ = finish("transfer 120000 125000")
    expect summary(log()) == "120000-125000 done muted clean"
    parts = log().parts
    expect parts[0].from_mm == 120_000 and 120_001 <= parts[0].to_mm <= 120_005
    expect parts[1].from_mm == parts[0].to_mm and parts[1].to_mm == 125_000
  })
}

test "an interrupted log ends where the transfer had got to, and grows no further" with scenarios {
  with_server(() => {
    expect send("a", [load_marked, "transfer 1000 15000", "log"])
      == ["ok", "ok", `ok {"from_mm":1000,"to_mm":15000,"state":"running","parts":[],"own":true}`]
    wait(5s)
    expect ask("b", "locate 360001").starts_with("error past_end ")  // This isn't an order.
    expect summary(log()) == "1000-15000 running clean"

    rest = finish("stop").true_position_mm
    stopped = log()
    expect summary(stopped) == "1000-15000 interrupted clean" and stopped.parts[0].from_mm == 1000
    expect 0 <= rest.units - stopped.parts[0].to_mm * 1000 <= 30_000

    expect ask("a", "play") == "ok"
    wait(1s)
    expect finish("stop").true_position_mm > rest + 100 and log() == stopped
  })
}

test "the log lasts through other orders, until the reel comes off" with scenarios {
  with_speedup(1000, () => {
    no_transfer = "error no_transfer this reel has had no transfer since it was loaded"
    expect send("a", [load_marked, "log"]) == ["ok", no_transfer]
    for order in ["transfer 30000 40000", "locate 29000", "play", "wind back", "stop"] {
      _ = finish(order)
      expect ask("b", "log") == clean_reply(30_000, 40_000, own: false)
    }

    expect send("a", ["unload", load_marked, "log"]) == ["ok", "ok", no_transfer]
  })
}

// ## Orders that replace a transfer

test "a run-out stays muted when a stop, a locate or a wind replaces it" with scenarios {
  with_speedup(10, () => {
    play_beyond(10_210, [load_heavy, "transfer 10000 10200"])
    seen = watch(each("stop", "stop\nstop", "locate 0", "wind back").lines(), is_at_rest)
    expect seen[1].mode == "playing" and seen.all(now => now.muted)
    expect log().state == "done"
    expect log().parts == [LoggedPart { from_mm: 10_000, to_mm: 10_200, kind: :clean, at_s: 0 }]
  })
}

test "a run-up that's stopped brakes through its passage unheard" with scenarios {
  with_speedup(10, () => {
    play_beyond(9000, [load_heavy, "transfer 10000 10200"])
    seen = watch(["stop"], is_at_rest)
    expect seen[0].true_position_mm < 10_000 and status().true_position_mm > 10_200
    expect seen.all(now => now.muted)
    expect summary(log()) == "10000-10200 interrupted"
  })
}

test "a stop in the middle of a passage mutes it at once" with scenarios {
  with_speedup(10, () => {
    play_beyond(12_000, [load_heavy, "transfer 10000 30000"])
    expect not status().muted
    seen = watch(["stop"], is_at_rest)
    expect seen[0].speed_mm_s == 762 and seen.all(now => now.muted)
    expect summary(log()) == "10000-30000 interrupted clean" and log().parts[0].from_mm == 10_000
  })
}

test "a play after a stopped transfer is heard, and so is braking from it" with scenarios {
  with_speedup(10, () => {
    play_beyond(10_210, [load_heavy, "transfer 10000 10200"])
    expect send("a", ["stop", "play"]) == ["ok", "ok"]
    wait(100ms)  // The reply took another 100 ms to read.
    seen = watch(["stop"], is_at_rest)
    expect seen.all(now => now.muted == (now.speed_mm_s == 0))
    expect seen.any(now => not now.muted and now.true_position_mm > seen[0].true_position_mm + 1000)
  })
}

test "a play that replaces a transfer is heard from then on, and isn't logged" with scenarios {
  with_speedup(10, () => {
    play_beyond(3000, [load_long, "transfer 1000 10000"])
    replies = run_script("a", ["play", "status", "log"])
    given = status_in(replies[1])
    expect replies[0] == "ok" and given.order == "play"
    expect given.speed_mm_s == 190.5 and not given.muted
    expect summary(log()) == "1000-10000 interrupted clean" and log().parts[0].from_mm == 1000

    expect watch([], now => now.true_position_mm > 11_000).all(now => not now.muted)
    expect ask("a", "log") == replies[2]
  })
}

// ## Whose log it is

test "callers who transfer at once all get the same log, and it's own for just one" with scenarios {
  with_speedup(10, () => {
    expect ask("a", load_plain) == "ok"
    logs = simulate(only: [], () => tasks.map_index(3, i => {
      expect ask("caller-{i}", "transfer {i + 1}0000 {i + 1}1000") == "ok"
      _ = wait_for_rest("caller-{i}")
      ask("caller-{i}", "log")
    }))

    from_mm = log().from_mm
    expect [10_000, 20_000, 30_000].has(from_mm)
    expect log().parts == [LoggedPart { from_mm, to_mm: from_mm + 1000, kind: :clean, at_s: 0 }]
    for i, reply in logs {
      expect reply == clean_reply(from_mm, from_mm + 1000, own: from_mm == (i + 1) * 10_000)
    }
  })
}

test "a caller can tell that another's transfer of the same passage replaced its own"
    with scenarios {
  with_speedup(20, () => {
    expect send("first", [load_long, "transfer 1000 10000", "wait", "log"]) == ["ok", "ok"]
    play_beyond(2000)
    second = run_script("second", ["transfer 1000 10000", "wait", "log"])
    expect listen("first")[1] == clean_reply(1000, 10_000, own: false)
    expect second[2] == clean_reply(1000, 10_000, own: true)
  })
}

test "a transfer that another caller stops is interrupted, and still its caller's own"
    with scenarios {
  with_speedup(10, () => {
    expect send("first", [load_long, "transfer 1000 10000", "wait", "log"]) == ["ok", "ok"]
    play_beyond(3000)
    expect ask("second", "stop") == "ok"
    first = listen("first")
    expect is_at_rest(status_in(first[0]))
    expect first[1].contains(`"state":"interrupted"`) and first[1].ends_with(`"own":true}`)
    expect ask("second", "log") == first[1].replace(`"own":true`, `"own":false`)
  })
}

test "a log stays its caller's own through other orders, until another transfer is taken"
    with scenarios {
  with_speedup(1000, () => {
    (own, not_own) = (clean_reply(1000, 2000, own: true), clean_reply(1000, 2000, own: false))
    _ = run_script("first", [load_long, "transfer 1000 2000", "wait"])
    replies = run_script("second", ["transfer 1000 360001", "locate 0", "wait"])
    expect replies[0].starts_with("error past_end ") and replies[1] == "ok"
    expect ask("first", "log") == own and ask("second", "log") == not_own

    _ = run_script("second", ["unload", load_long, "transfer 1000 2000", "wait"])
    expect ask("first", "log") == not_own and ask("second", "log") == own
    expect ask("new", "log") == not_own
  })
}

type Name = ann | bo | cy
type Action = transfer | transfer_whole_tape | transfer_past_end | reconnect | other(Sample)

test "whatever callers do, a log is own on just the connection that ordered its transfer" (
  steps: [(Name, Action); 12],
) with scenarios {
  with_speedup(20, () => {
    expect ask("operator", Sample.load.line) == "ok"
    for caller in Name.all {
      expect ask(caller.name, "log").starts_with("error no_transfer ")
    }

    var has_log = false, owner: Name? = none
    for (caller, action) in steps {
      match action {
        :transfer | :transfer_whole_tape => {
          line = if action is :transfer { "transfer 100 200" } else { "transfer" }
          if ask(caller.name, line) == "ok" {
            has_log = true
            owner = caller
          }
        }
        :transfer_past_end => expect ask(caller.name, "transfer 100 9001").starts_with("error ")
        :reconnect => {
          scenarios.close(caller.name)
          if owner == caller { owner = none }
        }
        :other(sample) => {
          reply = ask(caller.name, sample.line, 60s)
          if sample is :unload and reply == "ok" { has_log = false }
        }
      }

      for asker in Name.all {
        reply = ask(asker.name, "log")
        if has_log {
          expect reply.ends_with("],\"own\":{owner == asker}}")
        } else {
          expect reply.starts_with("error no_")
        }
      }
    }
  })
}
