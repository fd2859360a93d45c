# Archive Tape Transport

A simulated reel-to-reel deck, for trying an archive's transfer software before it meets the only
copy of a recording. Callers load a described reel over TCP, and play, wind, locate or transfer.
The deck models the size and inertia of both reels, corrects its slipping counter from their speeds,
slows for fragile stretches and splices, and mutes restricted passages. There are no audio samples,
so the deck only reports whether its output is live or muted.

    stet build
    tmp/main --listen 127.0.0.1:9000 --speedup 10

`--speedup` runs the deck from 1 (the default) to 1000 times faster than real time. All callers
share the one deck. There's no sign-in and nothing is saved, so listen only where you trust them.

Send these lines to that port, for example with `nc 127.0.0.1 9000`:

    load {"length_mm":360000,"fragile":[{"from_mm":20000,"to_mm":22000,"max_speed_mm_s":100}],"splices_mm":[50000],"restricted":[{"from_mm":90000,"to_mm":120000}]}
    locate 100000
    wait
    passes

The last two replies show that the tape is at its cue, though the counter has lost over a metre:

    ok {"mode":"stopped","order":"stop","position_mm":99999.999,"uncertainty_mm":0.071,"true_position_mm":99999.970,"counter_mm":98331.801,"speed_mm_s":0.000,"tension_mn":500,"muted":true,"supply":{"diameter_mm":171.895,"inertia_g_cm2":26145,"rpm":0.000},"take_up":{"diameter_mm":139.148,"inertia_g_cm2":21797,"rpm":0.000}}
    ok [{"from_mm":0,"to_mm":100000,"passes":1},{"from_mm":100000,"to_mm":360000,"passes":0}]

## Commands
Each is one line, of at most 256 KiB, and gets one line back: `ok`, `ok JSON` or
`error CODE message`. Positions are millimetres from the start of the tape.

| Command | What it does |
|-|-|
| `load JSON` | Threads a reel, at its start |
| `unload` | Takes the reel off, if the deck is at rest |
| `mark JSON` | Adds fragile stretches, splices or restricted passages to the loaded reel |
| `play` | Plays forward, to the end |
| `wind forward`, `wind back` | Winds to that end at 5000 mm/s, or slower as in `wind back 250` |
| `locate MM` | Winds to a cue, and stops |
| `transfer FROM TO`, `transfer` | Plays that passage once, or the whole tape, and logs how it sounded |
| `stop` | Brakes |
| `wait`, `wait SECONDS` | Replies once the deck is at rest, with its status at that moment. A bare `wait` has no time limit, and SECONDS is 0 to 1,000,000 |
| `status` | Reports the fields below |
| `log` | Reports how the latest transfer sounded, and whether this connection ordered it |
| `passes` | Reports how often each metre has passed the heads, joining neighbours with equal counts |
| `describe` | Reports the reel's description, with its defaults filled in |

`play`, `wind`, `locate`, `transfer` and `stop` reply at once, and replace the order before them,
whoever sent it. The tape carries on when its caller disconnects.

The error codes are `no_reel`, `already_loaded`, `moving`, `past_end`, `too_heavy`, `no_transfer`,
`too_late`, `timed_out` and `bad_argument`. After `unknown_command`, `too_long`, `full` or
`caller_left`, the connection is closed, except that a refused `mark` never closes it.

### Marking a loaded reel
`mark` takes any of `fragile`, `splices_mm` and `restricted`, each written as in `load`:

    mark {"fragile":[{"from_mm":30000,"to_mm":32000,"max_speed_mm_s":100}],"splices_mm":[7000]}

From its `ok` until the unload, the new marks count just as if they had come with the load, for
every caller. `describe` lists them after the older ones of their kind, in the order given, repeats
included. `mark` isn't an order, so the tape may be running. The order and any open waits carry on,
and the position, the pass counts and whatever has been logged stay as they are. Tape that was
heard before the mark is logged as it sounded.

A `mark` that's refused adds none of its marks, and the connection stays open.

| Error | When |
|-|-|
| `no_reel` | No reel is loaded |
| `bad_argument` | There's no mark at all, any other field, or a mark that `load` would refuse, or the reel would have over 1000 marks of one kind |
| `too_late` | The tape is going faster than a new fragile stretch or splice allows, and may be on it, or too near it to brake in time |
| `too_long` | The line is over 256 KiB |

**After `too_late`, the tape runs on without any of those marks.** Send `stop` and `wait`, and then
the `mark` again. Tape that's still never gets `too_late`, and nor does a `mark` with only
`restricted` in it, which mutes at once if it has to.

### Transferring a passage
On a fresh server, send:

    load {"length_mm":360000,"fragile":[{"from_mm":20000,"to_mm":22000,"max_speed_mm_s":100}],"splices_mm":[50000],"restricted":[{"from_mm":90000,"to_mm":120000}]}
    transfer 10000 130000
    wait
    log

That takes 11 minutes at the default speedup. The last reply says which parts of the copy to trust:

    ok {"from_mm":10000,"to_mm":130000,"state":"done","parts":[{"from_mm":10000,"to_mm":19989,"kind":"clean","at_s":0.000},{"from_mm":19989,"to_mm":22008,"kind":"off_pitch","at_s":52.440},{"from_mm":22008,"to_mm":89999,"kind":"clean","at_s":72.568},{"from_mm":89999,"to_mm":120001,"kind":"muted","at_s":429.480},{"from_mm":120001,"to_mm":130000,"kind":"clean","at_s":586.968}],"own":true}

FROM and TO are whole millimetres, and FROM must be below TO. The deck winds to a run-up before
FROM, plays through, and brakes after TO, and `wait` only answers at that last stop. So the passage
goes by at play speed, except where a speed limit or an end of the tape prevents that. The run-up
and run-out are muted, and each is no longer than braking from play speed takes, plus 100 mm. Sound
may begin early and end late, by up to twice the uncertainty and one tick's travel.

If `stop`, `wind` or `locate` replaces a transfer, the deck is muted from that `ok` on, even in the
middle of the passage. It stays muted until a `play` is given, or a new transfer reaches its
passage. A `play` is heard even if it replaces a transfer, and so is braking from it.

| Field | Meaning |
|-|-|
| `state` | `running`, then `done` once the whole passage has been played, or `interrupted` if another order came first |
| `parts` | In order from FROM. They end at TO when `done`, and otherwise as far on as the deck is sure that it has played, so a later transfer can take up from there |
| `kind` | `clean` if heard at exactly the play speed, `off_pitch` if heard at another, or `muted` |
| `at_s` | The deck's seconds from the start of the passage to the change of sound that begins the part |
| `own` | `true` if this transfer was ordered on the connection that's asking, and otherwise `false` |

**In a script, check `own` before you trust a log.** Any caller's transfer replaces yours, and only
the latest log is kept. So your `wait` may get `ok`, and the log be `done` and `clean` for the very
same passage, though your own transfer was cut off. Ask on the connection that sent `transfer`,
since a new one gets `false`. Check `state` too, as a transfer that another caller has stopped is
still your own.

Where the deck is unsure, `muted` wins over `off_pitch`, and both win over `clean`. That may move an
edge by twice the uncertainty plus 1 mm. A sliver that the deck can't reach, at an end of the tape,
counts with the part beside it, or else as `muted`. The log lasts until the next transfer or an
unload, and before the first transfer, `log` gets `no_transfer`.

### Waiting in a script
A bare `wait` lasts as long as the deck takes, and never gets `timed_out`. `wait SECONDS` gets
`timed_out` when its time is up, and **the lines behind it are then still carried out.** So use a
bare `wait` before any line that would cut a transfer off, such as a rewind.

A `wait` counts real seconds, whatever the speedup, and holds back the later lines on its
connection. It follows the deck and not one caller's order, and by the time that its reply arrives,
another caller may have moved the deck on. A connection that's silent for 60 s is closed, unless
it's in a `wait`.

### Leaving during a wait
**In a script, keep the sending side open until each `wait` has replied.** A caller that closes its
connection, or only its sending side, has left. `nc -N` does that at the end of its input.

If a `wait` finds the deck not at rest, and its caller has left or leaves before the reply, it ends
within a second with `error caller_left keep the connection open while you wait`. No later line from
that connection is carried out. The deck goes on with its order, and so do other callers' waits.

A `wait` that finds the deck at rest is answered at once. Whole lines with no open `wait` before
them are carried out and answered, even if the caller has closed its sending side.

**Queue at most 64 KiB behind a `wait`.** Beyond that, TCP may hold the caller's close back behind
its lines, so its leaving can't be seen. It then keeps its place for as long as the `wait` lasts,
which for a bare `wait` has no limit, and its lines may be carried out when the `wait` ends. One
`load` with many marks can be that long, so send it after the reply.

### Describing a reel
| Field | Range | Default |
|-|-|-|
| `length_mm` | 1 to 5,000,000 | required |
| `thickness_um` | 10 to 100 | 50 |
| `width_um` | 3000 to 51,000 | 6350 |
| `hub_diameter_mm` | 30 to 150 | 114 |
| `empty_inertia_g_cm2` | 100 to 100,000 | 20,000 |
| `max_tension_mn` | 100 to 20,000 | 1500 |
| `play_ips` | 1.875, 3.75, 7.5, 15 or 30 inches a second | 7.5 |
| `fragile` | up to 1000 of `{"from_mm", "to_mm", "max_speed_mm_s"}` | none |
| `splices_mm` | up to 1000 positions | none |
| `splice_speed_mm_s` | 1 to 5000, as is any speed limit | 400 |
| `restricted` | up to 1000 of `{"from_mm", "to_mm"}` | none |

A description with any other field, or with a mark past the end of the tape, gets `bad_argument`.

### The status
| Field | Meaning |
|-|-|
| `mode` | `stopped`, `playing`, `winding`, or `settling` just after a stop |
| `order` | `play`, `wind`, `locate` or `transfer` until that's done, and otherwise `stop` |
| `position_mm`, `uncertainty_mm` | Where the deck has worked out that the tape is, and the most that it can be off by |
| `true_position_mm` | Where the simulated tape really is, for checking your software. The deck doesn't steer by it |
| `counter_mm` | The uncorrected counter |
| `speed_mm_s` | Negative when winding back |
| `tension_mn` | In millinewtons |
| `muted` | False only while tape is being played and heard |
| `supply`, `take_up` | Each reel's `diameter_mm`, `inertia_g_cm2` and `rpm` |

## What's proved
These hold at every 8 ms tick, for any reel that loads and any orders and marks at any time. They're
about the true position, and times are the deck's own, before any speedup. A mark counts from the
moment that it's taken, and one that's refused protects nothing.

**The tape is kept safe.**
- Between winding and play, and before it reverses, the tape always stops and stands still for
  200 ms. While it plays, it only goes forward, and no faster than the play speed.
- No fragile stretch is touched above its speed limit, in either direction. Nor is the tape within
  50 mm of a splice.
- The modelled tension never goes over the reel's limit. It's a third of that limit, plus the force
  that speeds up or slows the reel that the tape is dragging. The speed changes by at most 2 m/s².
- The tape never runs off either reel.

**What's heard, and the log.**
- No part of a restricted passage is heard, and nor is a wind.
- Tape that's playing is only muted where the deck believes that it may be restricted, during a
  transfer's approach, run-up or run-out, or from a replaced transfer until the next `play`.
- From a transfer until the next `play`, nothing is heard further outside the latest transfer's
  passage than twice the reported uncertainty and one tick's travel.
- Once `stop`, `wind` or `locate` has replaced a transfer, nothing at all is heard before the next
  `play` or transfer.
- All tape that's logged as `clean` was heard in that transfer, at exactly the play speed.
- All tape in the log was played in that transfer, except at the two ends of the tape. There the
  deck may stop short by up to twice its uncertainty, and it logs that sliver without playing it.
- The log's parts run in order from FROM, with no gap or overlap. None is empty, and no neighbours
  are alike. They reach TO if the log is `done`, and not otherwise. Once a transfer is done or
  interrupted, only a new transfer or an unload changes its log.
- `own` is `true` for just the caller whose transfer was the last to be taken. That each connection
  counts as one caller, and never the same as another, is only tested.

**Position and passes.**
- The true position is within the reported uncertainty of the reported position.
- The deck doesn't steer by the true position. Two decks with the same reel, orders and sensor
  readings drive, estimate, mute and log alike, and take or refuse a `mark` alike, wherever their
  tapes really are.
- `passes` covers the whole tape. A metre's count is never less than the number of times that any
  point in it has passed the heads since the load.

**Commands.**
- Once a reel is on, every order is taken, except for a cue or a passage that's past its end.
- After `stop`, the tape slows in every tick until it's still, and stays so until the next order. It
  also slows whenever a `wind` finds it going the wrong way, or faster than was asked.
- A locate that isn't replaced only ends at its cue, to within half a millimetre plus twice the
  reported uncertainty.
- A `mark` adds all of its marks, after the older ones, or else changes nothing. It leaves the
  order, the position, the pass counts, the log and the open waits as they are.
- A `mark` that fits the reel is always taken if the tape can keep to each new speed limit: it's
  slow enough already, surely past the place, or surely far enough away for the deck to brake.
- Only `unload` takes away a reel, its marks or its passes, and only when the deck is at rest.
- Whenever the deck is at rest, every open `wait` has its answer. That's the status from the first
  rest during the wait, whatever other callers have done since. That other callers' orders leave a
  `wait` open until then is only tested.
- A bare `wait` never gets `timed_out`. That no other timer closes its connection is only tested.
- Once a `wait` has seen its caller close, no more of that caller's lines are carried out. That it
  does see this, and in time, is only tested.

Several of these rules depend on the deck's uncertainty, or on how far it needs to brake. Neither
is proved to be small.

The proofs begin once a line has been read as a description, marks or an order, and they end at the
values in a reply. Reading that line and writing the JSON are only tested. So is that a bare
`transfer` asks for the whole tape, that a bare `wait` is read as having no limit, and that `mode`,
`order` and a log's `running` or `interrupted` are named rightly.

## What's only tested
- That the deck gets its work done: play holds its speed, play and winds reach the ends, and a
  locate or a transfer does end.
- That a transfer plays its passage at play speed, and that its run-up and run-out are short enough.
  That needs an uncertainty below about 35 mm.
- That the log calls tape `clean` wherever it can, tells `off_pitch` from `muted`, keeps up with the
  tape, and has its edges and times in the right places.
- That the uncertainty is small. On a standard reel, it's a fraction of a millimetre after a fast
  wind. It grows at a crawl, where the reels say little: about 2 mm has been seen on that reel. On
  the largest, it has reached 29 mm in one crawl, and 56 mm after crawling to and fro. After such a
  crawl, a locate has missed by 29 mm.
- That the deck brakes briskly, at about 1.2 m/s² on a standard reel. That sets how soon `stop`
  takes effect, and how far ahead a `mark` has to be.
- That pass counts aren't higher than they should be.
- That the reels' sizes, inertias and rpm match the textbook formulas. The proofs about tension take
  those inertias as given.
- That ordinary reels load, and which ones are `too_heavy`.
- That a description reaches the deck with all of its marks and defaults, and that a much worn
  metre's count reaches the caller.
- Which error a refused `mark` gets, and that a repeat of a mark is taken even while the tape is
  braking for it.
- That a `wait` notices its caller leaving, by a close or a reset, and frees its place for others.
- Reading commands, writing replies, closing connections, keeping time with the clock, sending a
  wait's answer to its caller, and callers who act at once.

A description's ranges, and that its marks are on the tape, are checked at run time as it's read.
So are the ranges in a `mark`.

The model is simple. The motors hold exactly the speed that's asked, the tape doesn't stretch, the
counter slips by at most 2%, and the tachometers' only error is rounding. The proofs are about that
model, and not about a real deck.

## The source
- src/transport.stet is the deck, one tick at a time, and has the main claims. Some are about
  history.stet's record of every move, which only proofs keep. The longer proofs are in src/proofs/.
- transport/planning.stet works out what an order asks for, and transport/mechanism.stet does it.
- order.stet lists the orders, and reel.stet and units.stet describe the tape. pack.stet, tension.stet and sensors.stet are its
  physics.
- estimate.stet finds the position, governor.stet limits the speed and says when a mark is too late,
  output.stet says when the deck is muted, and wear.stet counts passes.
- passage.stet places a transfer's run-up, and transfer.stet keeps its stage and its log.
- refusal.stet has every error, and says which of them close the connection.
- main.stet, talk.stet, callers.stet, protocol.stet, report.stet, state.stet, waits.stet and
  metronome.stet are the server.
