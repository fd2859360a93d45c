# Notes

## Rules that must always hold
These are about where the tape really is, and not about where the deck believes it is.

1. Going from fast winding to play, the tape always comes to a full stop first.
2. A fragile stretch is never crossed above its speed limit, in either direction. Nor is a splice.
3. No part of a restricted passage is ever heard.
4. The tape is never pulled harder than its reel's description allows.
5. The tape never runs off either reel.
6. The tape is always where the deck says it is, to within the uncertainty that the deck reports.
7. No pass over the heads goes uncounted, in the deck or in what callers are told.
8. The deck steers, mutes and logs by its sensors alone, and never by the true position.
9. No `wait` misses a stop while its caller is still there, however soon another caller restarts or
   unloads the deck.
10. Once a caller has left during a `wait`, nothing that it queued behind that `wait` is ever
    carried out, whether the deck then stops or the `wait`'s time runs out.
11. Callers that have left don't keep anyone from connecting.
12. All tape inside a part that's logged as `clean` was heard in that transfer, at exactly the play
    speed.
13. From a transfer's `ok` until the next `play`, nothing is heard further outside the latest
    transfer's passage than twice the uncertainty and one tick's travel.
14. The log never reaches past tape that has been played, but for a sliver that the deck can't reach
    at an end of the tape. A `done` log accounts for the whole passage.
15. A `mark` adds all of its marks, or none.
16. A `mark` never removes or loosens an earlier one, and never loses a pass count or any of the log.
17. A bare `wait` never ends just because time has passed.
18. `own` is `true` just when that log's transfer was ordered on the connection that's asking.

Rules 2 and 3 cover each mark from the `ok` of the `load` or `mark` that brought it.

Rules 10 and 11 need the leaving to be seen, so they hold up to README.md's limit on what's queued.

## Other rules that a user would notice
- A mark includes both of its ends. Marks may overlap and come in any order, and the lowest limit
  wins.
- A description with an unknown field, or with a mark past the end of the tape, is refused.
- `too_late` goes by wherever the tape might be, and by the deck's usual braking. So a mark that
  could just have been braked for may be refused, by up to twice the uncertainty and a tick's travel.
- A `mark` that restricts the tape at the heads mutes the status at once. Tape that was heard before
  the mark stays in the log as it sounded.
- A `mark` that can't be read, or has no mark in it, gets `bad_argument` even with no reel, as other
  commands do. `bad_argument` also comes before `too_late`.
- A `mark` that's over the limit on a line gets `too_long`, but its connection stays open.
- Every caller is trusted, so one that loads a reel without its marks isn't stopped.
- The latest order wins, whoever sent it.
- The take-up reel is of the same kind as the loaded one.
- Steady tension is a third of the reel's limit. The speed changes by at most 2 m/s², and less where
  the reels are heavy. A reel that couldn't be braked at even 1/64 m/s² is refused as `too_heavy`.
  That's judged cautiously, so one that could be braked at up to 1/32 m/s² may be refused too.
- Braking is cautious too. It allows for the worst inertia of an empty reel and a full one together,
  so a standard reel brakes at 1.2 m/s² where 1.6 would be safe.
- Braking takes time, even for `stop`. A cue that's too near to brake for is overshot, and then
  approached from the other side.
- A locate may miss by as much as README.md's bound. After a crawl, that can be over a millimetre on
  a standard reel, and 29 mm has been seen on a very long one.
- There are no audio samples. The deck only reports whether its output is live or muted.
- Play slows for a fragile stretch or a splice whose limit is below the play speed, and is heard off
  pitch, as it is when it starts and stops. By default, each splice slows 30 ips to about half
  speed. Outside a transfer, only `speed_mm_s` shows that the pitch is off.
- A transfer mutes the deck as soon as it's given. It always stops at its run-up, even if the tape
  was already playing toward the passage.
- A run-up is the braking distance plus about 20 mm, and up to twice the uncertainty more. If the
  deck were over 35 mm unsure, it would rather run up too far than miss any of the passage.
- A transfer's log is `done` as soon as the deck is sure that TO has gone by, or has stopped at the
  end of the tape. An order during the run-out leaves it `done`.
- `at_s` counts from the tick in which the passage may have reached the heads, which is when its
  sound begins, unless it's restricted. If the deck then finds that it's still short of FROM, it
  mutes again, and the count starts over.
- A passage that may lie wholly in the sliver at an end of the tape is logged as `muted`.
- Every stop and every reversal is followed by 200 ms of settling. A locate counts as a wind.
- The deck slows, mutes and stops for wherever the tape might be. So it does each a little early,
  by up to twice its uncertainty, and may stop just short of an end. Muting goes by whole ticks, so
  it may take up to 8 ms more on each side.
- An order with nowhere to go, such as `play` at the end, gets `ok` and ends at once.
- A run that covers only part of a metre counts as a pass of that metre, so wear may be overstated.
- Pausing and carrying on in the same direction isn't another pass. Reversing is.
- A reel can be unloaded anywhere along its tape, and its pass counts go with it.
- The tape carries on when its caller disconnects. A connection that's silent for 60 s is closed,
  unless it's in a `wait`. A line that's cut off by a disconnect isn't carried out.
- Commands are in lower case. A blank line is an `unknown_command`, so it closes the connection.
- `wait` counts real seconds, whatever the speedup, and follows the deck and not one caller's order.
  Later lines on that connection aren't carried out until it ends. By the time that its reply
  arrives, another caller may have moved the deck on.
- A `wait` is open until it replies. If its caller leaves just as the deck stops or its time runs
  out, even in `wait 0`, the reply is `caller_left`.
- A caller whose unread replies hold up the next one for 60 s is disconnected. Until then it keeps
  its place, even if it has closed its sending side.
- If the machine can't keep up with `--speedup`, the deck runs as fast as it can, and skips no tick.
