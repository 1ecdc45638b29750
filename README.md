# watermarks
A generational garbage collector for simulated call stacks, which scans only the frames that have
changed since the last collection. It's being built: SPEC.md has the goal, and NOTES.md the rules.
