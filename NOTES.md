# Notes

## Open questions about the spec
None.

## Rules that must always hold
1. Two mods that set a field to the same value are never reported as conflicting.
2. Every final value names the mod that supplied it.
3. A scan misses no lost change, no final value that's in a missing record, and none that refers to a
   deleted or a missing record. When every mod in the pack is loaded, nothing is missing.
4. Comparing two orders lists exactly the records that differ.
5. Only an upload, a DROP or a REORDER changes the saved order.
6. A write is saved whole or not at all, and one that was confirmed survives a crash.
7. A call describes the pack at one moment. Its answer depends only on the pack at that revision and on
   what it asks, whatever other organizers ask or write while it runs.
8. Neither uploads, nor rules, nor calls that have ended take the memory that's needed to drop a mod.
9. However often mods are replaced, the data folder stays within twelve times the pack, plus a fixed
   allowance.
10. TRIAGE without a mod leaves out exactly a scan's accepted changes.
11. SORT gives the same mods, each after all that it outranks, and leaves an order that's already so
    unchanged.
12. No mod ever outranks itself, and a rule only names mods that are in the pack, whatever organizers
    do at once.
13. An ACCEPT adds exactly the rules that its reply lists, each for a pair that was `OPEN` just before
    its write, and removes none. It skips a pair only if its rule would make a mod outrank itself, so
    once it succeeds, no pair of its order is `OPEN` at its revision.

## Other rules
### Mods and findings
- The game's own data isn't uploaded, so any value that a mod sets counts as different from the game's.
- Values are compared as text, so `1` and `1.0` differ, while `9` and `"9"` are the same.
- A field and a list may have the same name, and have nothing to do with each other.
- A line that's repeated in a mod counts once, except toward the limits on size.
- Replacing a mod that the saved order leaves out doesn't put it back in.
- A value that a mod gives its own new record is lost like any other if a later mod changes it.
- A REMOVE isn't lost when its record is deleted or added afresh, since the item is gone.
- A record doesn't differ between two orders just because one of its references dangles in only one.
  The deleted record is the one that's listed.
- A `cycle` message gives its chain from the top down. It begins with the first of the losers that
  outranks the winner, and may not be the shortest.

### Time and waiting
- PAIRS takes at most about a second more than a scan, however many mods and rules there are. Millions
  of pairs may take longer. An ACCEPT takes at most a few seconds more than PAIRS.
- A scan that waits describes the pack as it is when the scan begins, and gets any refusal then.
- A connection's scans and comparisons pause while one of its requests or uploads is arriving or being
  saved, during its ACCEPT, and while one of its calls waits for memory. They finish even if the client
  has closed its sending side.
- Four uploads of over 64 KiB are received at once, and three from one address. Another waits for two
  minutes, and then gets `ERR busy`.
- An ACCEPT gets `ERR busy`, and saves nothing, if a write that was left `unconfirmed` takes effect
  while it runs.
- A shutdown gives running calls about four seconds.

### When memory or the disk is short
- A PREFER or an ACCEPT only gets `ERR unsaved` for its new rules if it adds one, and no other refusal
  applies.
- A small upload doesn't get the room that drops have freed if the largest mod then couldn't be
  dropped. Rule 8 comes first.
- A connection may always keep 8 MiB for its TRIAGE and PAIRS calls, and 8 MiB of its waiting scans'
  orders. Beyond that, as much again has to be free. If it isn't, a TRIAGE or a PAIRS gets `ERR busy`
  without waiting, and the line after those scans waits, even if it's a CANCEL.
- A client that's slow to read only holds up other large calls if it's sent over 8 MiB at once, as it
  may be about one record.
- When the pack shrinks, the data folder follows it after one rewrite. If a rewrite fails, that's
  logged, and it's tried again once the folder has grown by the pack's size and 64 MiB more.
