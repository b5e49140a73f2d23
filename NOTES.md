# Notes

## Open questions about the spec
- **Is the game's own data uploaded?** The spec only uploads mods. So a record that no loaded mod
  adds or deletes is taken to be the game's, with values that the server doesn't know. A misspelled
  record, or one from a mod that isn't loaded, therefore passes for the game's, and a reference to
  it isn't reported. And any value that a mod sets counts as different from the game's.
- **Does the order of a list's items matter?** Taken as no: a list holds each item once, in no
  order. Otherwise, every list that two mods add to would differ whenever they swap places.
- **When are two values the same?** When their text is, so `1` and `1.0` differ.
- **Who may change the pack?** The spec has no accounts, so anyone who can connect may.

## Rules that must always hold
1. Two mods that set a field to the same value are never reported as conflicting.
2. Every final value names the mod that supplied it.
3. A scan misses no lost change, and no reference that's left pointing at a deleted record.
4. Comparing two orders lists exactly the records that differ.
5. Comparing, scanning and explaining leave the saved order alone.
6. An upload is saved whole or not at all, and one that was confirmed survives a crash.
7. A call describes the pack at one moment, whatever other organizers do while it runs.
8. Uploads never take the memory that's needed to drop a mod.

## Other rules
- A lost change is blamed on the mod that has the last word, and not on the first to undo it.
- A value that a mod gives its own new record is lost like any other if a later mod changes it.
- A REMOVE isn't lost when its record is deleted or added afresh, since the item is gone.
- A record doesn't differ between two orders just because one of its references dangles in only one.
  The deleted record is the one that's listed.
- A field and a list may have the same name, and have nothing to do with each other.
- A line that's repeated in a mod counts once, except toward the limits on size.
- Replacing a mod that the saved order leaves out doesn't put it back in.
- A connection's scans and comparisons pause while one of its requests or uploads is arriving or
  being saved. They finish even if the client has closed its sending side.
- Four uploads of over 64 KiB are received at once, and three from one address. Another waits for
  two minutes, and then gets `ERR busy`.
- When memory is short, a client that's slow to read over 8 MiB about one record holds up other large
  calls. A call that waits for memory also pauses its connection's other calls.
- A shutdown gives running calls about four seconds. A reply with no `OK` line is incomplete.
