// Playing, winding and locating, and the passes that they add up to.
import tasks
import server/scenarios { wait }
import /src/main { with_server, with_speedup }
import /src/report { Thousandths }
import ./helpers { ask, load_long, load_plain, run_script, send, status, status_in, wait_for_rest }

// ## Orders

test "a caller sees a wind settle for 200 ms before play begins" with scenarios {
  with_server(() => {
    expect send("a", [load_plain, "wind forward 1"]) == ["ok", "ok"]

    // This wind stops in one tick. Each reply takes the test 100 ms to read.
    expect ask("a", "play") == "ok"
    at_100_ms = status()
    at_200_ms = status()
    at_300_ms = status()
    expect at_100_ms.mode == "settling" and at_100_ms.order == "play" and at_100_ms.muted
    expect at_200_ms.true_position_mm == at_100_ms.true_position_mm and at_200_ms.muted
    expect at_300_ms.mode == "playing" and not at_300_ms.muted
  })
}

test "a bad wind is refused" with scenarios {
  with_server(() => {
    expect ask("a", load_plain) == "ok"
    for argument in ["", "up", "forward 0", "forward 5001", "back -1", "back 1 2"] {
      expect ask("a", "wind {argument}")
        == "error bad_argument use wind forward|back [MM_PER_SECOND], from 1 to 5000"
    }

    expect status().order == "stop"
  })
}

test "a locate corrects for the slipping counter, and wait reports the arrival" with scenarios {
  with_speedup(10, () => {
    expect ask("a", load_plain) == "ok"
    expect ask("a", "locate 80000") == "ok"
    expect ask("a", "wait 0") == "error timed_out the deck isn't at rest yet"
    expect status().order == "locate"
    arrived = wait_for_rest("a")
    expect arrived.mode == "stopped" and arrived.order == "stop"
    expect 79_999.5 <= arrived.true_position_mm <= 80_000.5 and arrived.counter_mm < 79_000
  })
}

test "a bad cue or wait is refused" with scenarios {
  with_server(() => {
    expect ask("a", load_plain) == "ok"
    expect ask("a", "locate 100001") == "error past_end that cue is past the end of the tape"
    for line in ["locate", "locate -1", "locate 1.5", "locate 5000001", "wait 1000001", "wait x"] {
      expect ask("a", line).starts_with("error bad_argument use ")
    }

    expect status().order == "stop"
  })
}

test "callers who locate at once all see the deck stop at one of their cues" with scenarios {
  with_speedup(10, () => {
    expect ask("a", load_plain) == "ok"
    arrivals = simulate(only: [], () => tasks.map_index(3, i => {
      expect ask("caller-{i}", "locate {(i + 1) * 20_000}") == "ok"
      wait_for_rest("caller-{i}").true_position_mm.to_int(:half_even)
    }))

    expect arrivals.all(place => place == arrivals[0]) and [20_000, 40_000, 60_000].has(arrivals[0])
  })
}

test "play at the end of the tape is taken, and changes nothing" with scenarios {
  with_speedup(1000, () => {
    expect ask("a", load_long) == "ok"
    replies = run_script("a", ["wind forward", "wait", "play", "wait", "passes"])
    expect replies[0] == "ok" and status_in(replies[1]).mode == "stopped"
    expect replies[2..] == ["ok", replies[1], `ok [{"from_mm":0,"to_mm":360000,"passes":1}]`]
  })
}

// ## What the marks do to them

test "play from a cue inside restricted tape is muted until that tape has gone by" with scenarios {
  with_server(() => {
    reel = `{"length_mm":100000,"restricted":[{"from_mm":9000,"to_mm":11000}]}`
    expect send("a", ["load {reel}", "locate 10000"]) == ["ok", "ok"]
    _ = wait_for_rest("a")
    expect ask("a", "play") == "ok"
    expect status().mode == "playing" and status().muted
    wait(6s)
    expect status().mode == "playing" and not status().muted
  })
}

test "the marks that a caller sends hold the tape back, in both directions" with scenarios {
  with_server(() => {
    reel = `{"length_mm":12000,"fragile":[{"from_mm":3000,"to_mm":3200,"max_speed_mm_s":100}],`
      + `"splices_mm":[9000],"splice_speed_mm_s":60}`
    expect ask("a", "load {reel}") == "ok"
    for (order, sign) in [("locate 11000", 1), ("wind back", -1)] {
      expect ask("a", order) == "ok"
      var on_fragile = List<Thousandths>(), on_splice = List<Thousandths>()
      loop {
        now = status()
        if now.order == "stop" { break }
        if 3000 <= now.true_position_mm <= 3200 { on_fragile.push_unique(now.speed_mm_s * sign) }
        if 8950 <= now.true_position_mm <= 9050 { on_splice.push_unique(now.speed_mm_s * sign) }
      }

      expect on_fragile == [100] and on_splice == [60]
    }
  })
}

// ## Passes

test "passes are reported for the whole tape, and start again with each load" with scenarios {
  with_speedup(10, () => {
    load = `load {"length_mm":10500}`
    expect ask("a", load) == "ok"
    for cue in [8500, 2500, 4500] {
      expect ask("a", "locate {cue}") == "ok"
      _ = wait_for_rest("a")
    }

    expect ask("a", "passes")
      == `ok [{"from_mm":0,"to_mm":2000,"passes":1},{"from_mm":2000,"to_mm":5000,"passes":3},`
        + `{"from_mm":5000,"to_mm":9000,"passes":2},{"from_mm":9000,"to_mm":10500,"passes":0}]`
    expect send("a", ["unload", load]) == ["ok", "ok"]
    expect ask("a", "passes") == `ok [{"from_mm":0,"to_mm":10500,"passes":0}]`
  })
}

test "a much worn metre is reported with every one of its passes" with scenarios {
  with_speedup(100, () => {
    expect ask("a", `load {"length_mm":3000}`) == "ok"
    for _ in 0..150 {
      for cue in [1600, 1400] {
        expect ask("a", "locate {cue}") == "ok"
        expect wait_for_rest("a").mode == "stopped"
      }
    }

    expect ask("b", "passes")
      == `ok [{"from_mm":0,"to_mm":1000,"passes":1},{"from_mm":1000,"to_mm":2000,"passes":300},`
        + `{"from_mm":2000,"to_mm":3000,"passes":0}]`
  })
}
