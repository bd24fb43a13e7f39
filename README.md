# Shot Change Finder
A library for C++ that divides a stream of raw picture frames into shots and the transitions
between them. SPEC.md has the brief, and NOTES.md the rules.
