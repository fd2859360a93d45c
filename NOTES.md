# Notes

## Open questions
- **Should a disconnect cancel a `wait`, and the lines behind it?** It doesn't, because a caller
  that has quit looks just like one that has only finished sending, as netcat does. So if a script
  sends `wait` and `wind forward` and is then killed, someone else's `stop` starts that wind. Each
  such wait also keeps its connection, and with a limit of 1024 open files, about 700 of them shut
  everyone out, even from `stop`. Canceling would end both, but a caller would then have to keep its
  sending side open to get its reply.
- **Should the deck brake as hard as the tape allows?** It brakes as if a reel had the worst inertia
  of an empty one and a full one together. So a standard reel brakes at 1.2 m/s² where 1.6 would be
  safe, and `too_heavy` may refuse a reel that could be braked at up to twice the least rate. An
  exact figure would shorten most stops.
- **How exact must a locate be?** After a crawl, it can miss by over a millimetre on a standard
  reel, and by 7 mm on a very long one. Doing better would take a faster run, and so more passes.
- **What is playback?** A reel is only described, so there are no samples to send. The deck reports
  whether its output is live or muted.
- **Who may describe a reel?** SPEC.md has no accounts, so every caller is trusted. The marks come
  with the description, and a caller who loads a reel without them isn't stopped.
- **One deck, or one for each caller?** One, as in a real transfer room. The latest command wins,
  whoever sent it.
- **Should play refuse a fragile stretch whose limit is below the play speed?** It slows to the
  limit and plays on, off pitch. The same goes for a splice, and by default each one slows 30 ips
  to about half speed. It's heard all the while, as it is when play starts and stops, and only
  `speed_mm_s` shows that the pitch is off.
- **What is a stretch, when passes are counted?** A metre of tape. A run that covers only part of
  one counts as a pass, so wear may be overstated, and is never understated.

## Rules that must always hold
These are about where the tape really is, and not about where the deck believes it is.

1. Going from fast winding to play, the tape always comes to a full stop first.
2. A fragile stretch is never crossed above its speed limit, in either direction. Nor is a splice.
3. No part of a restricted passage is ever heard.
4. The tape is never pulled harder than its reel's description allows.
5. The tape never runs off either reel.
6. The tape is always where the deck says it is, to within the uncertainty that the deck reports.
7. No pass over the heads goes uncounted, in the deck or in what callers are told.
8. The deck steers and mutes by its sensors alone, and never by the true position.
9. No `wait` misses a stop, however soon another caller restarts or unloads the deck.

## Other rules that a user would notice
- A mark includes both of its ends. Marks may overlap and come in any order, and the lowest limit
  wins.
- A description with an unknown field, or with a mark past the end of the tape, is refused.
- The take-up reel is of the same kind as the loaded one.
- Steady tension is a third of the reel's limit. The speed changes by at most 2 m/s², and less where
  the reels are heavy. A reel that couldn't be braked at even 1/64 m/s² is refused as `too_heavy`.
  That's judged cautiously, so one that could be braked at up to 1/32 m/s² may be refused too.
- Braking takes time, even for `stop`. A cue that's too near to brake for is overshot, and then
  approached from the other side.
- Every stop and every reversal is followed by 200 ms of settling. A locate counts as a wind.
- The deck slows, mutes and stops for wherever the tape might be. So it does each a little early,
  by up to twice its uncertainty, and may stop just short of an end. Muting goes by whole ticks, so
  it may take up to 8 ms more on each side.
- An order with nowhere to go, such as `play` at the end, gets `ok` and ends at once.
- Pausing and carrying on in the same direction isn't another pass. Reversing is.
- A reel can be unloaded anywhere along its tape, and its pass counts go with it.
- The tape carries on when its caller disconnects. A connection that's silent for 60 s is closed,
  unless it's in a `wait`. A line that's cut off by a disconnect isn't carried out.
- Commands are in lower case. A blank line is an `unknown_command`, so it closes the connection.
- `wait` counts real seconds, whatever the speedup, and follows the deck and not one caller's order.
  Later lines on that connection aren't read until it ends. By the time that its reply arrives,
  another caller may have moved the deck on.
- If the machine can't keep up with `--speedup`, the deck runs as fast as it can, and skips no tick.
