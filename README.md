# How Complaints Really Travel

A board that builds its own columns from a log of complaint handling. SPEC.md is the brief.
