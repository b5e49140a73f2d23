# Notes

## Open questions about the spec
None.

## Rules that must always hold
1. Two mods that set a field to the same value are never reported as conflicting.
2. Every final value names the mod that supplied it.
3. A scan misses no lost change, and no reference that's left pointing at a deleted record.
4. Comparing two orders lists exactly the records that differ.
5. Queries, sorting and changes to the rules leave the saved order alone.
6. An upload, a PREFER, an UNPREFER or an ACCEPT is saved whole or not at all, and one that was
   confirmed survives a crash.
7. A call describes the pack at one moment, whatever other organizers do while it runs.
8. Uploads and rules never take the memory that's needed to drop a mod.
9. A scan misses no final value that's in a missing record, or that refers to one.
10. When every mod in the pack is loaded, nothing is missing.
11. A call's answer depends only on the pack at its revision and on what it asks, never on other
    queries.
12. No mod ever outranks itself, whatever organizers do at once.
13. A rule only names mods that are in the pack.
14. TRIAGE without a mod leaves out exactly a scan's accepted changes.
15. SORT gives the same mods, each after all that it outranks, and leaves an order that's already so
    unchanged.
16. Rules never change what EXPLAIN, SCAN and COMPARE find.
17. Once an ACCEPT succeeds, no pair of its order is `OPEN` at its revision.
18. An ACCEPT adds exactly the rules that its reply lists, each for a pair that was `OPEN` just before
    its write, and removes none.
19. An ACCEPT skips a pair only if its rule would make a mod outrank itself.
20. Calls that have ended never stop an organizer from dropping a mod.
21. However often mods are replaced, the data folder stays within twelve times the pack, plus a fixed
    allowance.

## Other rules
- The game's own data isn't uploaded, so any value that a mod sets counts as different from the game's.
- A list holds each item once, in no order, so two mods that add to it may swap places freely.
- Values are compared as text, so `1` and `1.0` differ. The server can't tell a number from a version
  or an ID.
- There's no sign-in, so anyone who can connect may change the pack.
- A missing record isn't listed by a scan just for being missing. Only values are reported.
- A lost change is blamed on the mod that has the last word, and not on the first to undo it.
- A value that a mod gives its own new record is lost like any other if a later mod changes it.
- A REMOVE isn't lost when its record is deleted or added afresh, since the item is gone.
- A record doesn't differ between two orders just because one of its references dangles in only one.
  The deleted record is the one that's listed.
- A field and a list may have the same name, and have nothing to do with each other.
- A line that's repeated in a mod counts once, except toward the limits on size.
- Replacing a mod that the saved order leaves out doesn't put it back in.
- A `cycle` message gives its chain from the top down. It begins with the first of the losers
  that outranks the winner. It may not be the shortest.
- A PREFER or an ACCEPT that adds a rule gets `ERR unsaved` when memory is short, if no other refusal
  applies.
- PAIRS takes at most about a second more than a scan, however many mods and rules there are. Millions
  of pairs may take longer. An ACCEPT takes at most a few seconds more than PAIRS.
- An ACCEPT gets `ERR busy`, and saves nothing, if a write that was left `unconfirmed` takes effect
  while it runs.
- A TRIAGE or a PAIRS gets `ERR busy`, without waiting, if its connection's TRIAGE and PAIRS calls
  hold over 8 MiB and there isn't as much again free.
- A connection's SCAN, COMPARE, TRIAGE and PAIRS calls pause while one of its requests or uploads is
  arriving or being saved, and during its ACCEPT. They finish even if the client has closed its
  sending side.
- Four uploads of over 64 KiB are received at once, and three from one address. Another waits for
  two minutes, and then gets `ERR busy`.
- When memory is short, a client that's slow to read over 8 MiB about one record holds up other large
  calls. A call that waits for memory also pauses its connection's other calls, and if it's an ACCEPT,
  all other writes.
- A small upload doesn't get the room that drops have freed if the largest mod then couldn't be
  dropped. Rule 8 comes first.
- When the pack shrinks, the data folder follows it after one rewrite. If a rewrite fails, that's
  logged, and it's tried again once the folder has grown by the pack's size and 64 MiB more.
- A scan that waits describes the pack as it is when the scan begins, and gets any refusal then.
- When memory is short and a connection's waiting scans have over 8 MiB of orders, its next line waits
  too, even if it's a CANCEL.
- A shutdown gives running calls about four seconds. A reply with no `OK` line is incomplete.
