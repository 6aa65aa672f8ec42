# offices

Three translation offices commit edits without a leader, on a simulated network. SPEC.md has the
brief, and NOTES.md has the rules.
