# Notes

## Rules that must always hold
These are about where the tape really is, and not about where the deck believes it is. A mark counts
from the `ok` of the `load` or `mark` that brought it.

1. Going from fast winding to play, the tape always comes to a full stop first.
2. A fragile stretch is never crossed above its speed limit, in either direction. Nor is a splice.
3. No part of a restricted passage is ever heard.
4. The tape is never pulled harder than its reel's description allows, and never runs off a reel.
5. The tape is always where the deck says it is, to within the uncertainty that the deck reports.
6. No pass over the heads goes uncounted, in the deck or in what callers are told.
7. The deck steers, mutes and logs by its sensors alone, and never by the true position.
8. No `wait` misses a stop while its caller is still there, however soon another caller restarts or
   unloads the deck. A bare `wait` never ends just because time has passed.
9. Once a caller has left during a `wait`, it keeps nobody from connecting, and nothing that it
   queued behind that `wait` is ever carried out, whether the deck then stops or the time runs out.
   That needs the leaving to be seen, so it holds up to README.md's limit on what's queued.
10. From a transfer's `ok` until the next `play`, nothing is heard further outside the latest
    transfer's passage than twice the uncertainty and one tick's travel.
11. All tape in a log was played in that transfer, but for a sliver that the deck can't reach at an
    end of the tape. All that's logged as `clean` was heard, at exactly the play speed. A `done` log
    accounts for the whole passage.
12. `own` is `true` just when that log's transfer was ordered on the connection that's asking.
13. A `mark` adds all of its marks or none. It never removes or loosens an earlier one, and never
    loses a pass count or any of the log.

## Other rules that a user would notice
### Reels and marks
- The take-up reel is of the same kind as the loaded one.
- A reel that couldn't be braked at even 1/64 m/s² is `too_heavy`. That's judged cautiously, so one
  that could be braked at up to 1/32 m/s² may be refused too.
- A reel can be unloaded anywhere along its tape.
- A mark includes both of its ends. Marks may overlap and come in any order, and the lowest limit
  wins.
- A run that covers only part of a metre counts as a pass of that metre, so wear may be overstated.
  Pausing and carrying on in the same direction isn't another pass, but reversing is.

### Moving the tape
- The deck goes by wherever the tape might be. So it slows, mutes and stops early by up to twice its
  uncertainty, and may stop just short of an end. Muting and `too_late` allow for one tick's travel
  as well, so a mark that could just have been braked for may be refused.
- Heavy reels change speed more slowly. Braking allows for the worst inertia of an empty reel and a
  full one together, so a standard reel brakes at 1.2 m/s² where 1.6 would be safe.
- A locate counts as a wind. A cue that's too near to brake for is overshot, and then approached
  from the other side.
- Every stop is followed by 200 ms of settling, even if the tape then goes on as before.
- Play slows for a fragile stretch or a splice whose limit is below the play speed, and is heard off
  pitch, as it is when it starts and stops. By default, each splice slows 30 ips to about half
  speed. Outside a transfer, only `speed_mm_s` shows that the pitch is off.
- An order with nowhere to go, such as `play` at the end, gets `ok` and ends at once.
- If the machine can't keep up with `--speedup`, the deck runs as fast as it can, and skips no tick.

### Transfers
- A transfer mutes the deck as soon as it's given, and always stops at its run-up, even if the tape
  was already playing toward the passage.
- A run-up is the braking distance plus about 20 mm, and up to twice the uncertainty more. If the
  deck were over 35 mm unsure, it would rather run up too far than miss any of the passage.
- A log is `done` as soon as the deck is sure that TO has gone by, or has stopped at the end of the
  tape. An order during the run-out leaves it `done`.
- `at_s` counts from the tick in which the passage may have reached the heads, which is when its
  sound begins, unless it's restricted. If the deck then finds that it's still short of FROM, it
  mutes again, and the count starts over.

### Connections
- Commands are in lower case, and a blank line is an `unknown_command`. A line that's cut off by a
  disconnect isn't carried out.
- A line that can't be read gets `bad_argument` even with no reel, and so does a `mark` with no mark
  in it. `bad_argument` also comes before `too_late`.
- A `wait` is open until it replies. If its caller leaves just as the deck stops or its time runs
  out, even in `wait 0`, the reply is `caller_left`.
- A caller whose unread replies hold up the next one for 60 s is disconnected. Until then it keeps
  its place, even if it has closed its sending side.
