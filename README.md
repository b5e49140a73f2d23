# Mod Conflict Inspector

A TCP server that works out which mod wins each field of each record in a game. SPEC.md says what
it's for, and NOTES.md has its rules.
