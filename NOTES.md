# Notes

## Open questions
- **What is playback?** A reel is only described, so there are no samples to send. The deck reports
  whether its output is live or muted.
- **Who may describe a reel?** SPEC.md has no accounts, so every caller is trusted. The marks come
  with the description, and a caller who loads a reel without them isn't stopped.
- **One deck, or one for each caller?** One, as in a real transfer room. The latest command wins,
  whoever sent it.
- **Should play refuse a fragile stretch whose limit is below the play speed?** It slows to the
  limit and plays on, off pitch. The same goes for a splice.
- **What is a stretch, when passes are counted?** A metre of tape. A run that covers only part of
  one counts as a pass, so wear may be overstated, and is never understated.

## Rules that must always hold
These are about where the tape really is, and not about where the deck believes it is.

1. Going from fast winding to play, the tape always comes to a full stop first.
2. A fragile stretch is never crossed above its speed limit, in either direction. Nor is a splice.
3. No part of a restricted passage is ever heard.
4. The tape is never pulled harder than its reel's description allows.
5. The tape never runs off either reel.
6. The tape is always where the deck says it is, to within the uncertainty that the deck reports.
7. No pass over the heads goes uncounted.
