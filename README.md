# Archive Tape Transport

A simulated reel-to-reel deck, driven over TCP. SPEC.md says what it's for.
