# framerate

Recovers the exact frame rate behind rounded timestamps. SPEC.md has the brief, and NOTES.md the
rules.
