// Marks that are added after the load.
import tasks
import server/scenarios
import /src/main { with_server, with_speedup }
import /src/report { Thousandths }
import ./helpers {
  ask, clean_reply, finish, listen, load_long, load_marked, load_plain, log, play_beyond,
  run_script, send, status, status_in, summary, wait_for_rest,
}

fn describe() -> Text { ask("observer", "describe") }

fn restrict(from_mm: Int, to_mm: Int) -> Text {
  "mark \{\"restricted\":[\{\"from_mm\":{from_mm},\"to_mm\":{to_mm}}]}"
}

fn splices_up_to(last: Int) -> Text { List.filled_by(last, i => "{i + 1}").join(",") }

// ## Marks that are taken

test "marks that are added count as if they had come with the load" with scenarios {
  with_speedup(1000, () => {
    expect ask("a", load_marked) == "ok"
    as_loaded = describe()
    expect send("a", ["unload", load_long]) == ["ok", "ok"]
    expect ask("b", load_marked.replace(`load {"length_mm":360000,`, `mark {`)) == "ok"
    expect describe() == as_loaded

    _ = finish("transfer 10000 130000")
    expect summary(log()) == "10000-130000 done clean off_pitch clean muted clean"
    parts = log().parts
    expect parts[1].from_mm <= 20_000 and 22_000 <= parts[1].to_mm
    expect parts[3].from_mm <= 90_000 and 120_000 <= parts[3].to_mm
  })
}

test "a mark keeps the place, the passes and the log, and mutes the next transfer" with scenarios {
  with_speedup(1000, () => {
    expect ask("a", load_marked) == "ok"
    _ = finish("transfer 30000 40000")
    before = run_script("a", ["status", "passes", "log"])
    expect ask("a", restrict(33_000, 34_000)) == "ok"
    expect run_script("a", ["status", "passes", "log"]) == before

    _ = finish("transfer 30000 40000")
    expect summary(log()) == "30000-40000 done clean muted clean"
    muted = log().parts[1]
    expect 32_995 <= muted.from_mm <= 33_000 and 34_000 <= muted.to_mm <= 34_005
    expect ask("a", "passes")
      == `ok [{"from_mm":0,"to_mm":29000,"passes":1},{"from_mm":29000,"to_mm":41000,"passes":3},`
        + `{"from_mm":41000,"to_mm":360000,"passes":0}]`
  })
}

test "a looser mark is listed, loosens nothing, and goes with the unload" with scenarios {
  with_speedup(1000, () => {
    expect ask("a", load_marked) == "ok"
    as_loaded = describe()
    looser = `{"from_mm":19000,"to_mm":23000,"max_speed_mm_s":2000}`
    expect ask("a", `mark {"fragile":[` + looser + `],"splices_mm":[50000,7000]}`) == "ok"
    expect describe()
      == as_loaded.replace(`100}]`, "100},{looser}]").replace("[50000]", "[50000,50000,7000]")

    _ = finish("transfer 10000 30000")
    expect summary(log()) == "10000-30000 done clean off_pitch clean"
    slowed = log().parts[1]
    expect 19_980 <= slowed.from_mm <= 20_000 and 22_000 <= slowed.to_mm <= 22_020
    expect send("a", ["unload", load_marked]) == ["ok", "ok"] and describe() == as_loaded
  })
}

// ## While the tape runs

test "a wind slows for a stretch that's marked ahead of it, and its wait stays open"
    with scenarios {
  // Each reply takes the test 100 ms to read, so only the slower run is sure to see the stretch.
  speedup = each(5, 20)
  with_speedup(speedup, () => {
    expect send("a", [load_long, "wind forward"]) == ["ok", "ok"]
    expect send("b", ["wait"], 100ms).is_empty()
    while status().true_position_mm <= 5000 {}
    expect ask("a", `mark {"fragile":[{"from_mm":150000,"to_mm":151000,"max_speed_mm_s":500}]}`)
      == "ok"

    var now = status(), on_stretch = List<Thousandths>()
    expect now.order == "wind"
    while now.order == "wind" {
      if 150_000 <= now.true_position_mm <= 151_000 { on_stretch.push_unique(now.speed_mm_s) }
      now = status()
    }

    expect on_stretch == [500] or (speedup == 20 and on_stretch.is_empty())
    expect listen("b") is [reply] and status_in(reply).true_position_mm > 359_995
  })
}

test "a running transfer mutes tape that's restricted ahead of it" with scenarios {
  with_speedup(20, () => {
    expect send("a", [load_long, "transfer 1000 15000"]) == ["ok", "ok"]
    while status().true_position_mm <= 2000 {}
    expect ask("a", restrict(10_000, 11_000)) == "ok"
    _ = wait_for_rest("a")
    expect summary(log()) == "1000-15000 done clean muted clean"
    muted = log().parts[1]
    expect 9995 <= muted.from_mm <= 10_000 and 11_000 <= muted.to_mm <= 11_005
  })
}

test "tape that's restricted behind a running transfer is only muted in the next" with scenarios {
  with_speedup(10, () => {
    play_beyond(3000, [load_long, "transfer 1000 10000"])
    expect run_script("a", [restrict(1500, 2000), "wait"])[0] == "ok"
    expect ask("a", "log") == clean_reply(1000, 10_000, own: false)

    _ = finish("transfer 1000 10000")
    expect summary(log()) == "1000-10000 done clean muted clean"
    expect log().parts.map(part => part.to_mm) == [1498, 2001, 10_000]
  })
}

test "the status is muted as soon as the tape that's playing is restricted" with scenarios {
  with_server(() => {
    expect send("a", [load_plain, "play"]) == ["ok", "ok"]
    expect not status().muted
    replies = run_script("a", [restrict(0, 9000), "status"], 1s)
    now = status_in(replies[1])
    expect replies[0] == "ok" and now.order == "play" and now.speed_mm_s == 190.5 and now.muted
  })
}

test "of the callers who mark at once, each adds all of its marks or none" with scenarios {
  with_server(() => {
    expect send("a", [load_plain, "play"]) == ["ok", "ok"]
    lines = [10_001, 10_002, 10_003].map(place => {
      splices = List.filled(500, "{place}").join(",")
      restrict(place, place).replace("]}", "],\"splices_mm\":[{splices}]}")
    })

    replies = simulate(only: [], () => tasks.map_index(3, i => ask("caller-{i}", lines[i])))
    expect replies.count(reply => reply == "ok") == 2
    for i, reply in replies {
      expect describe().count("{10_001 + i}") == if reply == "ok" { 502 } else { 0 }
    }
  })
}

// ## Marks that are refused

test "a bad mark is refused with the reason, and changes nothing" with scenarios {
  with_speedup(1000, () => {
    expect ask("a", `mark {"splices_mm":[5]}`) == "error no_reel no reel is loaded"
    expect ask("a", load_marked) == "ok"
    as_loaded = describe()
    for line in [
      "mark",
      `mark {}`,
      `mark {"fragile":[]}`,
      `mark {"splices_mm":[7000],"play_ips":15}`,
      `mark {"splices_mm":[7000,360001]}`,
      `mark {"splices_mm":[7000],"restricted":[{"from_mm":9,"to_mm":5}]}`,
      `mark {"splices_mm":[7000],"fragile":null}`,
      `mark {"splices_mm":[7000],"splices_mm":[]}`,
      `mark {"fragile":[{"from_mm":1,"to_mm":2,"max_speed_mm_s":0}]}`,
      `mark {"restricted":[{"from_mm":1,"to_mm":2,"too_mm":8}]}`,
    ] {
      expect ask("a", line).strip_prefix("error bad_argument ") is some(why) and not why.is_blank()
    }

    expect ask("a", "describe") == as_loaded
  })
}

test "a mark that would make over 1000 of one kind is refused whole" with scenarios {
  with_speedup(1000, () => {
    too_many = "error bad_argument the reel would have over 1000 marks of one kind"
    expect ask("a", load_marked) == "ok"
    expect ask("a", `mark {"splices_mm":[` + splices_up_to(1000) + "]}") == too_many
    expect ask("a", `mark {"splices_mm":[` + splices_up_to(999) + "]}") == "ok"
    expect ask("a", `mark {"splices_mm":[2000],"restricted":[{"from_mm":0,"to_mm":0}]}`) == too_many
    expect ask("a", restrict(0, 0)) == "ok"
    expect describe().ends_with(
      "\"splices_mm\":[50000,{splices_up_to(999)}],\"splice_speed_mm_s\":400,"
        + `"restricted":[{"from_mm":90000,"to_mm":120000},{"from_mm":0,"to_mm":0}]}`
    )
  })
}

test "a mark that's too long for a line is refused, and its connection stays open" with scenarios {
  with_server(() => {
    expect ask("a", load_plain) == "ok"
    as_loaded = describe()
    line = ` mark {"splices_mm":[5]}`
    expect send("a", [line.pad_end(each(262_145, 600_000)), "stop"])
      == ["error too_long a line may have at most 262144 bytes", "ok"]
    expect describe() == as_loaded
    expect ask("a", line.pad_end(262_144)) == "ok"
  })
}

test "a mark that's too late to brake for is refused whole, and taken after a stop" with scenarios {
  with_server(() => {
    expect send("a", [load_long, "wind forward"]) == ["ok", "ok"]
    as_loaded = describe()
    while status().true_position_mm <= 20_000 {}
    line = `mark {"splices_mm":[300000,24000],"restricted":[{"from_mm":0,"to_mm":9}]}`
    expect ask("a", line)
      == "error too_late the tape can't slow in time for that mark, so stop or slow it first"
    expect describe() == as_loaded and status().order == "wind" and status().speed_mm_s == 5000

    _ = finish("stop")
    expect ask("a", line) == "ok" and describe().contains("[300000,24000]")
  })
}

test "a mark that's too late and also past the end is refused as past the end" with scenarios {
  with_speedup(10, () => {
    expect send("a", [load_long, "wind forward"]) == ["ok", "ok"]
    as_loaded = describe()
    while status().true_position_mm <= 20_000 {}
    start = `mark {"fragile":[{"from_mm":0,"to_mm":360000,"max_speed_mm_s":100}]`
    expect ask("a", start + "}").starts_with("error too_late ")
    expect ask("a", start + `,"splices_mm":[360001]}`)
      == "error bad_argument a mark is past the end of the tape"
    expect describe() == as_loaded and status().order == "wind"
  })
}
