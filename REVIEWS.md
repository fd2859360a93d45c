# Reviews

## 2027-01-08, at 719cc5f
**No bug found.** All of this was on the built server, over TCP.

### What was tried
- About 80 odd lines: repeated, null, misspelled and deeply nested JSON, escaped newlines, bad UTF-8,
  huge numbers, lines on each side of 256 KiB, and a `mark` of 50 MB. Each got one line back, and no
  refused `mark` changed the reel. `mark` with a tab or no space after it is an `unknown_command`,
  and so closes the connection.
- 14,000 random transfers, locates, plays and winds, on reels of any make from 1 mm to 20 m, with
  overlapping marks and marks at the ends. Every order ended. In every log, restricted tape was
  `muted`, `at_s` rose, and each `clean` part's time fitted its length.
- The longest tape with 3000 marks. Its transfer took 8 s and logged 6001 parts, and another caller's
  `log` never took over 32 ms. Then 1000 pipelined `log`s, read late.
- 3000 single marks at the heads of a running transfer, 50 callers marking at once up to the limit of
  1000, and 2000 reloads of what `describe` gave.
- 8000 open waits, which one `stop` answered in 4 s. Leaving a wait by a close, a half close and a
  reset. A wait of over 60 s, a silent caller, and SIGTERM during a wait.
- README.md's two examples, which give just the replies shown.

### For the owner to decide
README.md or NOTES.md names each of these gaps. The one most likely to hurt is first.

1. **Should a `mark` that's too late still mute, or slow the tape?** This adds to the open question
   in NOTES.md. At speedup 1, load `{"length_mm":360000}`, send `play`, and a second later send

       mark {"fragile":[{"from_mm":0,"to_mm":5000,"max_speed_mm_s":100}],"restricted":[{"from_mm":1000,"to_mm":5000}]}

   The reply is `too_late`. Six seconds on, the tape is at 1320 mm, at 190.5 mm/s and not muted. So
   the damage is crossed at full speed, and the passage is heard, though it alone would have been
   taken. That's the ticket's own situation, of damage that shows once the tape is running. In a fast
   wind, a stretch 9 m ahead was refused too, and one 10 m ahead was taken.
2. **Is a locate that misses by 29 mm near enough?** NOTES.md gives 7 mm for a very long reel, and
   that's the figure that was settled on. Send

       load {"length_mm":4974000,"thickness_um":100,"hub_diameter_mm":150,"max_tension_mn":20000,"fragile":[{"from_mm":2479000,"to_mm":2495000,"max_speed_mm_s":7}]}
       locate 2492830
       wait

   The true position is 2492801.259, which is within the reported uncertainty of 29.125. After 40
   rounds of `locate 2492700` and `locate 2492800`, each with its `wait`, the uncertainty is 56 mm.
   `transfer 2492800 2492810` is then heard from 2492744 to 2492864. Its run-up was still short
   enough, at 87 mm. On a standard reel, the same rocking left only 2.1 mm of uncertainty.
3. **Should tape that was never played be logged as `off_pitch`?** Load
   `{"length_mm":34000,"thickness_um":10,"hub_diameter_mm":150,"fragile":[{"from_mm":29000,"to_mm":34000,"max_speed_mm_s":7}]}`,
   and send `transfer 29000 34000` and `wait`. The tape stops 9.1 mm short of its end. The log is
   `done` and `off_pitch` up to 34000, so it doesn't show that the copy lacks that sliver.
4. **Should a dead script's long queue still run?** Send `wind forward 1`. Have a second caller send
   `wait`, `wind forward 2` and a `status` padded to 250 KB, and close. The first caller's `stop` then
   starts that wind. With up to 120 KB queued it didn't, so README.md's limit of 64 KiB held.

## 2027-01-08, at 6dfb8cf
**No bug found.** This looked where the review above didn't, again on the built server, over TCP.

### What was tried
- 27,000 locates and transfers on about 1000 unmarked reels of 100 m to 5 km, many of them as heavy
  as will load. Some transfers replaced a play or a wind. Each was one `clean` part, no run-out was
  over 4 mm longer than braking takes, and no locate missed by 2 mm. Diameters were within 1 µm of
  the textbook formulas, and inertias within 1%.
- On each of those reels, a transfer over a restricted passage that was stopped and taken up again
  from its log. The logs joined up, with no gap and nothing `off_pitch`.
- 22,000 locates and transfers among crawls and restricted passages, at the middle and the ends of
  reels of 2 to 5 km, where the deck is least sure. Every order ended. Restricted tape was always
  `muted`, `muted` and `off_pitch` only came near a cause, and no run-out was over 56 mm longer than
  braking takes. The uncertainty never passed README.md's 56 mm.
- Lines of nearly 256 KiB made to use up memory, an overlong `mark` queued behind a `wait`, a line
  sent a byte at a time for 80 s, a caller that never reads, and an HTTP request with a command in
  its body.
- 16 callers flooding a transfer of a reel with 3000 marks. At speedup 1 the tape kept time, and
  `stop` wasn't held up. Speedup 1000 really gave 690 on that reel, and 260 under the flood.
- 20,000 rounds from `load` to `unload`, with no growth in memory. 200 waits with only 128 files
  allowed, where each got its status or `full`.
- Bad options, a port in use, and a kill and restart during a `wait`. A server that's suspended for
  5 s makes up those 5 s of tape as soon as it resumes.

### For the owner to decide
These are beside the four above. Each follows from a rule in README.md or NOTES.md, and the one most
likely to hurt is first.

1. **Should a script carry on after its `wait` times out?** At speedup 1, send these together:

       load {"length_mm":360000}
       transfer
       wait 3
       locate 0

   The `wait` gets `timed_out`, and the `locate` then cuts the transfer off, so the log is
   `interrupted` at about 560 mm. A bare `wait` has the same limit at an hour, and can't be made
   longer. This reel takes over two hours at 1.875 ips, so `transfer`, `wait` and a rewind, sent
   together, would copy under half of it.
2. **Should `stop` unmute a run-up or a run-out?** Rule 13 only holds while the order is `transfer`.
   At speedup 2, load `{"length_mm":360000,"play_ips":30,"max_tension_mn":100}`, send
   `transfer 10000 10200`, and send `stop` just after the tape passes 10200 and is muted. The sound
   comes back while it brakes, from 10221 to 13915 mm. The log is `done`, with one `clean` part that
   ends at 10200, so nothing shows that 3.7 m more was heard. A `stop` in the run-up let 1.6 m be
   heard, with an empty log. On a standard reel, it was up to 10 mm.
3. **Should a caller be told that its transfer was replaced?** At speedup 100, load
   `{"length_mm":360000}`, and send `transfer 1000 100000`, `wait` and `log`. A second later, have
   another caller send `transfer 200000 201000`. The first caller's `wait` gets `ok`, and its `log` is
   `done` and all `clean`, but it's the other caller's. Only `from_mm` and `to_mm` show that. The log
   of the 18 m that had been copied is gone, so that transfer can't be taken up again from it.
