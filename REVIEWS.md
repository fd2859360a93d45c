# Reviews

## 2027-01-08, at 719cc5f
**No bug found.** All of this was on the built server, over TCP.

### What was tried
- About 80 odd lines: repeated, null, misspelled and deeply nested JSON, escaped newlines, bad UTF-8,
  huge numbers, lines on each side of 256 KiB, and a `mark` of 50 MB. Each got one line back, and no
  refused `mark` changed the reel. `mark` with a tab or no space after it is an `unknown_command`,
  and so closes the connection.
- 14,000 random transfers, locates, plays and winds, on reels of any make from 1 mm to 20 m, with
  overlapping marks and marks at the ends. Every order ended. In every log, restricted tape was
  `muted`, `at_s` rose, and each `clean` part's time fitted its length.
- The longest tape with 3000 marks. Its transfer took 8 s and logged 6001 parts, and another caller's
  `log` never took over 32 ms. Then 1000 pipelined `log`s, read late.
- 3000 single marks at the heads of a running transfer, 50 callers marking at once up to the limit of
  1000, and 2000 reloads of what `describe` gave.
- 8000 open waits, which one `stop` answered in 4 s. Leaving a wait by a close, a half close and a
  reset. A wait of over 60 s, a silent caller, and SIGTERM during a wait.
- README.md's two examples, which give just the replies shown.

### For the owner to decide
README.md or NOTES.md names each of these gaps. The one most likely to hurt is first.

1. **Should a `mark` that's too late still mute, or slow the tape?** This adds to the open question
   in NOTES.md. At speedup 1, load `{"length_mm":360000}`, send `play`, and a second later send

       mark {"fragile":[{"from_mm":0,"to_mm":5000,"max_speed_mm_s":100}],"restricted":[{"from_mm":1000,"to_mm":5000}]}

   The reply is `too_late`. Six seconds on, the tape is at 1320 mm, at 190.5 mm/s and not muted. So
   the damage is crossed at full speed, and the passage is heard, though it alone would have been
   taken. That's the ticket's own situation, of damage that shows once the tape is running. In a fast
   wind, a stretch 9 m ahead was refused too, and one 10 m ahead was taken.
2. **Is a locate that misses by 29 mm near enough?** NOTES.md gives 7 mm for a very long reel, and
   that's the figure that was settled on. Send

       load {"length_mm":4974000,"thickness_um":100,"hub_diameter_mm":150,"max_tension_mn":20000,"fragile":[{"from_mm":2479000,"to_mm":2495000,"max_speed_mm_s":7}]}
       locate 2492830
       wait

   The true position is 2492801.259, which is within the reported uncertainty of 29.125. After 40
   rounds of `locate 2492700` and `locate 2492800`, each with its `wait`, the uncertainty is 56 mm.
   `transfer 2492800 2492810` is then heard from 2492744 to 2492864. Its run-up was still short
   enough, at 87 mm. On a standard reel, the same rocking left only 2.1 mm of uncertainty.
3. **Should tape that was never played be logged as `off_pitch`?** Load
   `{"length_mm":34000,"thickness_um":10,"hub_diameter_mm":150,"fragile":[{"from_mm":29000,"to_mm":34000,"max_speed_mm_s":7}]}`,
   and send `transfer 29000 34000` and `wait`. The tape stops 9.1 mm short of its end. The log is
   `done` and `off_pitch` up to 34000, so it doesn't show that the copy lacks that sliver.
4. **Should a dead script's long queue still run?** Send `wind forward 1`. Have a second caller send
   `wait`, `wind forward 2` and a `status` padded to 250 KB, and close. The first caller's `stop` then
   starts that wind. With up to 120 KB queued it didn't, so README.md's limit of 64 KiB held.
