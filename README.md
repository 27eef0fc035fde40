# tremor

A package that sends rough seismic traces at once, and the missing detail when an observer asks for it. SPEC.md describes it, and NOTES.md has its rules.
