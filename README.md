# errands
A library for Rust programs that simulates how households combine errands and form habits across
shopping centers. SPEC.md has the brief, and NOTES.md the rules.
