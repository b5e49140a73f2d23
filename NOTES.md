# Notes

## Open questions about the spec
- **Is the game's own data uploaded?** The spec only uploads mods. So a record that no loaded mod
  adds or deletes is taken to be the game's, with values that the server doesn't know. A misspelled
  record, or one from a mod that isn't loaded, therefore passes for the game's, and a reference to
  it isn't reported. And any value that a mod sets counts as different from the game's.
- **Does the order of a list's items matter?** Taken as no: a list holds each item once, in no
  order. Otherwise, every list that two mods add to would differ whenever they swap places.
- **When are two values the same?** When their text is, so `1` and `1.0` differ.
- **Who may change the pack?** The spec has no accounts, so anyone who can connect may.

## Rules that must always hold
1. Two mods that set a field to the same value are never reported as conflicting.
2. Every final value names the mod that supplied it.
3. A scan misses no lost change, and no reference that's left pointing at a deleted record.
4. Comparing two orders lists exactly the records that differ.
5. Comparing, scanning and explaining leave the saved order alone.
6. An upload is saved whole or not at all, and one that was confirmed survives a crash.
7. A call describes the pack at one moment, whatever other organizers do while it runs.
