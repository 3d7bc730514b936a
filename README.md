# Gradebook

A teacher's grid of marks, in the terminal. SPEC.md says what it's for.
