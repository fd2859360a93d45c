# Archive Tape Transport

This is a simulated reel-to-reel deck. An archive often has only one copy of a recording, so it can
try its transfer software here first. A caller connects over TCP, loads a described reel and
transfers a passage of it, and the deck logs how that passage sounded.

The deck models the size and inertia of both reels, and corrects its slipping counter from their
speeds. It slows for fragile stretches and splices, and mutes restricted passages. There are no
audio samples, so it only reports whether its output is live or muted.

## A first transfer
Build the server, and start it:

    stet build
    tmp/main --listen 127.0.0.1:9000 --speedup 100

`--speedup` runs the deck from 1 (the default) to 1000 times faster than real time. All callers
share the one deck. There's no sign-in and nothing is saved, so listen only where you trust them.

In another terminal, connect with `nc 127.0.0.1 9000`, and paste these lines:

    load {"length_mm":360000,"fragile":[{"from_mm":20000,"to_mm":22000,"max_speed_mm_s":100}],"splices_mm":[50000],"restricted":[{"from_mm":90000,"to_mm":120000}]}
    transfer 10000 130000
    wait
    log

They load a 360 m reel, transfer the passage from 10 m to 130 m, wait for the deck to stop, and ask
for the log. The first two get `ok` at once. The transfer takes 11 minutes of the deck's time, which
is about 7 seconds here. Then `wait` replies with the deck's status, and `log` with this:

    ok {"from_mm":10000,"to_mm":130000,"state":"done","parts":[{"from_mm":10000,"to_mm":19989,"kind":"clean","at_s":0.000},{"from_mm":19989,"to_mm":22008,"kind":"off_pitch","at_s":52.440},{"from_mm":22008,"to_mm":89999,"kind":"clean","at_s":72.568},{"from_mm":89999,"to_mm":120001,"kind":"muted","at_s":429.480},{"from_mm":120001,"to_mm":130000,"kind":"clean","at_s":586.968}],"own":true}

Check two fields before you trust a log. `own` is `true`, so this is the transfer that you ordered.
`state` is `done`, so the whole passage was played. The `parts` then say which of the copy is good.
Here it's `clean`, except that the fragile stretch was played slowly and is `off_pitch`, and the
restricted passage is `muted`.

## Commands
Each command is one line, of at most 256 KiB, and gets one line back: `ok`, `ok JSON` or
`error CODE message`. Positions are millimetres from the start of the tape.

| Command | What it does |
|-|-|
| `load JSON` | Threads a reel, at its start |
| `unload` | Takes the reel off, if the deck is at rest |
| `mark JSON` | Adds fragile stretches, splices or restricted passages to the loaded reel |
| `play` | Plays forward, to the end |
| `wind forward`, `wind back` | Winds to that end at 5000 mm/s, or slower as in `wind back 250` |
| `locate MM` | Winds to a cue, and stops |
| `transfer FROM TO`, `transfer` | Plays that passage once, or the whole tape, and logs how it sounded |
| `stop` | Brakes |
| `wait`, `wait SECONDS` | Replies once the deck is at rest, with its status at that moment. A bare `wait` has no time limit, and SECONDS is 0 to 1,000,000 |
| `status` | Reports the fields under "The status" |
| `log` | Reports how the latest transfer sounded, and whether this connection ordered it |
| `passes` | Reports how often each metre has passed the heads, joining neighbours with equal counts |
| `describe` | Reports the reel's description, with its defaults filled in |

`play`, `wind`, `locate`, `transfer` and `stop` reply at once, and replace the order before them,
whoever sent it. The tape carries on when its caller disconnects.

The error codes are `no_reel`, `already_loaded`, `moving`, `past_end`, `too_heavy`, `no_transfer`,
`too_late`, `timed_out` and `bad_argument`. After `unknown_command`, `too_long`, `full` or
`caller_left`, the connection is closed, except that a refused `mark` never closes it.

### Transferring a passage
In `transfer FROM TO`, both are whole millimetres, and FROM must be below TO. The deck winds to a
run-up before FROM, plays through, and brakes after TO, and `wait` only answers at that last stop.
So the passage goes by at play speed, except where a speed limit or an end of the tape prevents
that. The run-up and run-out are muted, and each is no longer than braking from play speed takes,
plus 100 mm. Sound may begin early and end late, by up to twice the deck's uncertainty about its
position, plus the travel of one 8 ms tick.

If `stop`, `wind` or `locate` replaces a transfer, the deck is muted from that `ok` on, even in the
middle of the passage. It stays muted until a `play` is given, or a new transfer reaches its
passage. A `play` is heard even if it replaces a transfer, and so is braking from it.

`log` reports the passage's `from_mm` and `to_mm`, and these fields:

| Field | Meaning |
|-|-|
| `state` | `running`, then `done` once the whole passage has been played, or `interrupted` if another order came first |
| `parts` | In order from FROM. They end at TO when `done`, and otherwise as far on as the deck is sure that it has played, so a later transfer can take up from there |
| `kind` | `clean` if heard at exactly the play speed, `off_pitch` if heard at another, or `muted` |
| `at_s` | The deck's seconds from the start of the passage to the change of sound that begins the part |
| `own` | `true` if this transfer was ordered on the connection that's asking, and otherwise `false` |

Where the deck is unsure, `muted` wins over `off_pitch`, and both win over `clean`. That may move an
edge by twice the uncertainty plus 1 mm. A sliver that the deck can't reach, at an end of the tape,
counts with the part beside it, or else as `muted`. The log lasts until the next transfer or an
unload, and before the first transfer, `log` gets `no_transfer`.

### Locating a cue
On a reel that has just been loaded as in the first example, send:

    locate 100000
    wait
    passes

The last two replies show that the tape is at its cue, though the counter has lost over a metre:

    ok {"mode":"stopped","order":"stop","position_mm":99999.999,"uncertainty_mm":0.071,"true_position_mm":99999.970,"counter_mm":98331.801,"speed_mm_s":0.000,"tension_mn":500,"muted":true,"supply":{"diameter_mm":171.895,"inertia_g_cm2":26145,"rpm":0.000},"take_up":{"diameter_mm":139.148,"inertia_g_cm2":21797,"rpm":0.000}}
    ok [{"from_mm":0,"to_mm":100000,"passes":1},{"from_mm":100000,"to_mm":360000,"passes":0}]

### Waiting
A bare `wait` lasts as long as the deck takes, and `wait SECONDS` gets `timed_out` when its time is
up. Those are real seconds, whatever the speedup. Later lines on that connection are held back until
the `wait` ends. It follows the deck and not one caller's order, and by the time that its reply
arrives, another caller may have moved the deck on.

A caller that closes its connection, or only its sending side, has left. If a `wait` finds the deck
not at rest, and its caller has left or leaves before the reply, it ends within a second with
`error caller_left keep the connection open while you wait`. No later line from that connection is
carried out. The deck goes on with its order, and so do other callers' waits.

A `wait` that finds the deck at rest is answered at once. Whole lines with no open `wait` before
them are carried out and answered, even if the caller has closed its sending side.

### Marking a loaded reel
`mark` takes any of `fragile`, `splices_mm` and `restricted`, each written as in `load`:

    mark {"fragile":[{"from_mm":30000,"to_mm":32000,"max_speed_mm_s":100}],"splices_mm":[7000]}

From its `ok` until the unload, the new marks count just as if they had come with the load, for
every caller. `describe` lists them after the older ones of their kind, in the order given, repeats
included. `mark` isn't an order, so the tape may be running. The order and any open waits carry on,
and the position, the pass counts and whatever has been logged stay as they are. Tape that was
heard before the mark is logged as it sounded.

A `mark` that's refused adds none of its marks, and the connection stays open.

| Error | When |
|-|-|
| `no_reel` | No reel is loaded |
| `bad_argument` | There's no mark at all, any other field, or a mark that `load` would refuse, or the reel would have over 1000 marks of one kind |
| `too_late` | The tape is going faster than a new fragile stretch or splice allows, and may be on it, or too near it to brake in time |
| `too_long` | The line is over 256 KiB |

Tape that's still never gets `too_late`, and nor does a `mark` with only `restricted` in it, which
mutes at once if it has to.

### Describing a reel
| Field | Range | Default |
|-|-|-|
| `length_mm` | 1 to 5,000,000 | required |
| `thickness_um` | 10 to 100 | 50 |
| `width_um` | 3000 to 51,000 | 6350 |
| `hub_diameter_mm` | 30 to 150 | 114 |
| `empty_inertia_g_cm2` | 100 to 100,000 | 20,000 |
| `max_tension_mn` | 100 to 20,000 | 1500 |
| `play_ips` | 1.875, 3.75, 7.5, 15 or 30 inches a second | 7.5 |
| `fragile` | up to 1000 of `{"from_mm", "to_mm", "max_speed_mm_s"}` | none |
| `splices_mm` | up to 1000 positions | none |
| `splice_speed_mm_s` | 1 to 5000, as is any speed limit | 400 |
| `restricted` | up to 1000 of `{"from_mm", "to_mm"}` | none |

A description with any other field, or with a mark past the end of the tape, gets `bad_argument`.

### The status
| Field | Meaning |
|-|-|
| `mode` | `stopped`, `playing`, `winding`, or `settling` just after a stop |
| `order` | `play`, `wind`, `locate` or `transfer` until that's done, and otherwise `stop` |
| `position_mm`, `uncertainty_mm` | Where the deck has worked out that the tape is, and the most that it can be off by |
| `true_position_mm` | Where the simulated tape really is, for checking your software. The deck doesn't steer by it |
| `counter_mm` | The uncorrected counter |
| `speed_mm_s` | Negative when winding back |
| `tension_mn` | In millinewtons |
| `muted` | False only while tape is being played and heard |
| `supply`, `take_up` | Each reel's `diameter_mm`, `inertia_g_cm2` and `rpm` |

## Advice for scripts
- **Check a log's `own` before you trust it.** Any caller's transfer replaces yours, and only the
  latest log is kept. So your `wait` may get `ok`, and the log be `done` and `clean` for the very
  same passage, though your own transfer was cut off. Ask on the connection that sent `transfer`,
  since a new one gets `false`.
- **Check its `state` too.** A transfer that another caller has stopped is still your own.
- **Use `wait`, and don't sleep.** A connection that's silent for 60 s is closed, unless it's in a
  `wait`.
- **Use a bare `wait` before any line that would cut a transfer off,** such as a rewind. After
  `wait SECONDS` gets `timed_out`, the lines behind it are still carried out.
- **Keep the sending side open until each `wait` has replied,** or you count as having left. `nc -N`
  closes it at the end of its input.
- **Queue at most 64 KiB behind a `wait`.** One `load` with many marks can be that long, so send it
  after the reply. Beyond that size, TCP may hold a caller's close back behind its lines, so its
  leaving can't be seen. It may then keep its place for as long as the `wait` lasts, which for a
  bare `wait` has no limit, and its lines may be carried out when the `wait` ends.
- **After `too_late`, send `stop` and `wait`, and then the `mark` again.** Until you do, the tape
  runs on without any of those marks.

## What's proved
`stet prove` shows that these rules hold at every 8 ms tick, for any reel that loads and any orders
and marks at any time. They're about the true position, and times are the deck's own, before any
speedup. A mark counts from the moment that it's taken, and one that's refused protects nothing.

**The tape is kept safe.**
- Between winding and play, and before it reverses, the tape always stops and stands still for
  200 ms. While it plays, it only goes forward, and no faster than the play speed.
- No fragile stretch is touched above its speed limit, in either direction. Nor is the tape within
  50 mm of a splice.
- The modelled tension never goes over the reel's limit. It's a third of that limit, plus the force
  that speeds up or slows the reel that the tape is dragging. The speed changes by at most 2 m/s².
- The tape never runs off either reel.

**What's heard, and the log.**
- No part of a restricted passage is heard, and nor is a wind.
- Tape that's playing is only muted where the deck believes that it may be restricted, during a
  transfer's approach, run-up or run-out, or from a replaced transfer until the next `play`.
- From a transfer until the next `play`, nothing is heard further outside the latest transfer's
  passage than twice the reported uncertainty and one tick's travel.
- Once `stop`, `wind` or `locate` has replaced a transfer, nothing at all is heard before the next
  `play` or transfer.
- All tape that's logged as `clean` was heard in that transfer, at exactly the play speed.
- All tape in the log was played in that transfer, except at the two ends of the tape. There the
  deck may stop short by up to twice its uncertainty, and it logs that sliver without playing it.
- The log's parts run in order from FROM, with no gap or overlap. None is empty, and no neighbours
  are alike. They reach TO if the log is `done`, and not otherwise. Once a transfer is done or
  interrupted, only a new transfer or an unload changes its log.
- `own` is `true` for just the caller whose transfer was the last to be taken.

**Position and passes.**
- The true position is within the reported uncertainty of the reported position.
- The deck doesn't steer by the true position. Two decks with the same reel, orders and sensor
  readings drive, estimate, mute and log alike, and take or refuse a `mark` alike, wherever their
  tapes really are.
- `passes` covers the whole tape. A metre's count is never less than the number of times that any
  point in it has passed the heads since the load.

**Commands.**
- Once a reel is on, every order is taken, except for a cue or a passage that's past its end.
- After `stop`, the tape slows in every tick until it's still, and stays so until the next order. It
  also slows whenever a `wind` finds it going the wrong way, or faster than was asked.
- A locate that isn't replaced only ends at its cue, to within half a millimetre plus twice the
  reported uncertainty.
- A `mark` adds all of its marks, after the older ones, or else changes nothing. It leaves the
  order, the position, the pass counts, the log and the open waits as they are.
- A `mark` that fits the reel is always taken if the tape can keep to each new speed limit: it's
  slow enough already, surely past the place, or surely far enough away for the deck to brake.
- Only `unload` takes away a reel, its marks or its passes, and only when the deck is at rest.
- Whenever the deck is at rest, every open `wait` has its answer. That's the status from the first
  rest during the wait, whatever other callers have done since.
- A bare `wait` never gets `timed_out`.
- Once a `wait` has seen its caller close, no more of that caller's lines are carried out.

The proofs begin once a line has been read as a description, marks or an order, and they end at the
values in a reply.

The model is simple. The motors hold exactly the speed that's asked, the tape doesn't stretch, the
counter slips by at most 2%, and the tachometers' only error is rounding. The proofs are about that
model, and not about a real deck.

## What's only tested
`stet test --scripts` tries everything below on chosen and generated cases, but none of it is
proved.

**The deck.**
- The deck gets its work done. Play holds its speed, play and winds reach the ends, and a locate or
  a transfer does end.
- The uncertainty is small, which matters because several proved rules depend on it. On a standard
  reel, it's a fraction of a millimetre after a fast wind. It grows at a crawl, where the reels say
  little, and about 2 mm has been seen on that reel. On the largest, it has reached 29 mm in one
  crawl, when a locate missed by nearly as much, and 56 mm after crawling to and fro.
- The deck brakes briskly, at about 1.2 m/s² on a standard reel. That sets how soon `stop` takes
  effect, and how far ahead a `mark` has to be.
- Pass counts aren't higher than they should be.
- The reels' sizes, inertias and rpm match the textbook formulas. The proofs about tension take
  those inertias as given.
- Ordinary reels load, and the right ones are `too_heavy`.
- A repeat of a mark is taken even while the tape is braking for it.

**Transfers.**
- A transfer plays its passage at play speed, and its run-up and run-out are short enough. That
  needs an uncertainty below about 35 mm.
- The log calls tape `clean` wherever it can, tells `off_pitch` from `muted`, keeps up with the
  tape, and has its edges and times in the right places.
- A bare `transfer` asks for the whole tape.
- For `own`, each connection counts as one caller, and never the same as another.

**Waits.**
- Other callers' orders leave a `wait` open until the deck is at rest, and its answer is then sent
  to its caller.
- A bare `wait` is read as having no limit, and no other timer closes its connection.
- A `wait` notices in time that its caller has left, by a close or a reset, and frees its place for
  others.

**The server.**
- Lines are read rightly, so a description reaches the deck with all of its marks and defaults. The
  ranges in a description or a `mark`, and that a description's marks are on the tape, are checked
  at run time as it's read.
- Replies are written rightly. That includes the names of `mode`, `order` and a log's `running` or
  `interrupted`, a much worn metre's count, and which error a refused line gets.
- Connections are closed when they should be, the deck keeps time with the clock, and callers who
  act at once get the right answers.

## The source
These files are in src/.

| Files | What they do |
|-|-|
| transport.stet | Is the deck, one tick at a time, and has the main claims |
| transport/planning.stet, transport/mechanism.stet | Work out what an order asks for, and carry that out |
| order.stet, reel.stet, units.stet | Describe the orders and the tape |
| pack.stet, tension.stet, sensors.stet | Model the physics |
| estimate.stet | Finds the position from the sensors |
| governor.stet | Limits the speed, and says when a mark is too late |
| output.stet | Says when the deck is muted |
| wear.stet | Counts passes |
| passage.stet, transfer.stet | Place a transfer's run-up, and keep its stage, its log and its owner |
| history.stet, proofs/ | Hold the record of every move, which only proofs keep, and the longer proofs |
| main.stet, talk.stet, callers.stet | Start the server, handle each connection, and tell connections apart |
| protocol.stet, report.stet | Read lines, and build the replies |
| refusal.stet | Lists every error, and says which of them close the connection |
| state.stet, waits.stet, metronome.stet | Share the deck among callers, keep their waits, and tick it in step with the clock |

A module's tests are beside it. Those in src/scenes/ run the whole server on a simulated network and
clock, with a file for each subject. The scripts in test/ run the built server at its largest sizes,
and share the code in test/support/.
