# Reviews

## 2027-01-07, a second look (282fdf5)
Two bugs were found. Both were seen on the built server, and neither lost data or gave a wrong finding.

### Bugs
1. **Scans that overlap with drops can leave a full pack unable to drop a mod, until a restart.**
   - *Input.* Start with `STET_MEMORY=419430400` (400 MiB). Upload `m0`, `m1` and so on until one is
     refused, which is after about 185. Mod `mI` has `SET rJ mI 1` for each J from 0 to 19,999. On one
     connection, send `sI SCAN` and `dI DROP mI` for each I from 0 to 15, all at once. Read every
     reply, disconnect, and wait five minutes. Then send `DROP m50`, and upload a mod of `ADD x`.
   - *Right answer.* Both get `OK`. README.md says that the pack leaves room to drop its largest mod,
     and rule 8 in NOTES.md is there so that a full pack can be emptied. No call is running by then,
     and the pack is ten mods smaller than one that the server accepted.
   - *What it did.* The first ten drops succeeded, and the other six got `ERR unsaved`. In some runs a
     scan got `ERR busy`, or the connection was reset. After the wait, `DROP m50` and the upload both
     got `ERR unsaved`, in three runs of three. In a fourth, with a wait of two minutes, each of 136
     mods was tried, and none could be dropped. After a restart with the same pack and limit, both
     calls succeeded. So did all of the calls with `MODS` in place of `SCAN`.
   - *Variations.* It also happened when twelve other clients each began a `SCAN` before a drop, and
     were slow to read it. With 1 GiB and mods of 50,000 lines, drops worked again within 14 s, but the
     one-line upload was still refused after two minutes. In one run at 400 MiB, where the pack also
     had a one-line mod, drops were refused after seven minutes, but worked once that mod was dropped.
2. **Replacing mods can grow the data folder to over 100 times the pack's size.**
   - *Input.* With no memory limit, upload `m0` to `m24`. Mod `mI` has `SET weapons/J fmI V` for each J
     from 0 to 19,999, and `SET weapons/J d mI` for each even J. Then upload them again, one after
     another and chosen at random, each time with a new random fraction for V.
   - *Right answer.* The folder stays within a few times the pack's 31 MB. The pack isn't growing, and
     README.md gives no warning about the disk. The toolchain's STORE.md allows for five times, or
     twelve if the writes never pause.
   - *What it did.* The folder shrank once, and then grew by 3 MB with each upload. It had 3,871 MB
     after 1,486 of them, and the next start took 49 s. With 450 it had 756 MB, and still did after
     seven idle minutes. With a second's pause after each upload, it had 383 MB after 171. A restart
     brought it back to 31 MB.
   - *Variations.* It depends on the mods. With just `SET rJ mI N`, where N counts the uploads, and
     the mods taken in turn, it stayed under 180 MB through 1,309 uploads.

### For the owner to decide
These are in addition to the six in the review below.

1. **A CANCEL waits behind a 33rd scan.** On 20 mods of 100,000 lines, send 32 `COMPARE * *` calls and
   a `CANCEL` for each, and all have ended in 0.2 s. With 33 it took 89 s, since no `CANCEL` is read
   until one of them has finished. README.md says that calls begin in order, and that more wait.
2. **A client that has gone still costs a core.** On that pack, 32 `PAIRS` calls kept the server
   working for 57 s after their client had closed its socket. NOTES.md has calls finish for a client
   that has closed its sending side.
3. **A data folder that's swapped while the server runs takes confirmed writes with it.** Move the
   folder aside and put a copy in its place, as one might to restore a backup. An upload gets `OK`, but
   it's saved in the folder that was moved, so it's gone after a restart. If the folder is removed, or
   its files are replaced, the upload rightly gets `ERR unsaved`.
4. **Text that isn't what it looks like is taken without a warning.** `SET x f 9 # note` sets the value
   `9 # note`, which conflicts with `9`. A mod whose lines end in a bare CR is one line, so if it begins
   with a comment, it gets `OK` and replaces the old version with an empty mod.

### What was tried
- 45,000 calls against a new model, 250 at a time without waiting, cut at random bytes and followed by
  a half close, with kills in between. Every line of each `EXPLAIN`, `COMPARE` and `SCAN` matched,
  though later writes arrived while they ran.
- Packs that two earlier releases saved (4fd54be and 2e2d64b), after a kill and after a clean stop.
  They gave the same answers. Going back was refused once there were rules, and lost nothing.
- A flipped bit at about 40 places in the log, and each data file missing in turn. The server either had
  the whole pack or gave exit 4. A second server that reached the folder by a link gave exit 3.
- Full packs of three shapes at 400 MiB, with mods replaced over and over, kills and restarts. Each could
  be emptied. Abandoned and canceled scans beside 546 uploads left a smaller pack's memory at 119 MB.
- A `SCAN`, a `TRIAGE` and a `COMPARE` that were read slowly for 11 minutes, which is past both time
  limits. Each finished, and its connection took another call.
- 50,000 records that six mods all add and refer to, and records of 50,000 fields that 3,999 mods add
  afresh. No query took a second.
- Unicode spaces and line separators, surrogates in JSON strings, and uploads that lack their `END`.

## 2027-01-07, after ACCEPT was added (45bde14)
No bug was found.

### For the owner to decide
README.md or NOTES.md allows each of these, but they could hurt a user. The worst is first.

1. **One mod that deletes records is enough to get an ACCEPT refused.** Upload `trim` (`DELETE bow`,
   `SET axe damage 1`), and then `patch` (`SET bow range 9`, `SET axe damage 2`). `ACCEPT` gives
   `ERR cycle`. It's common at the ticket's size: in random packs of 300 mods and about 4,700 pairs,
   it happened in all 12 where any mod deleted ten records. Each refusal names one loop, so settling
   them took 8 to 16 rounds of `PREFER` and `ACCEPT` with one such mod, 38 to 137 with ten, and 182 to
   261 with thirty. The ticket wanted one call. This bears on the first open question in NOTES.md.
2. **After an ACCEPT, TRIAGE hides conflicts that nobody has read.** Upload `a` (`SET x f 1`), `b`
   (`SET x f 2`, `SET y f 2`) and `c` (`SET y f 3`), and `ACCEPT`. Upload `a` again with `ADD z` too,
   and `c` with `DELETE z`. `TRIAGE` gives `records=0`, though `a` and `c` had never conflicted, since
   `c` outranks `a` through `b`. When 10 of 300 random mods were replaced after an `ACCEPT`, 155 of the
   218 new pairs were already `ACCEPTED`. That follows the rules, but the ticket hopes to "only read
   what's new".
3. **Slow readers can stop all writes, by way of an ACCEPT.** Upload two mods, with 128-letter names,
   that set the same 30,000 fields of one record. With `STET_MEMORY` at 1 GiB, have one client
   `EXPLAIN` it and read 64 KB a second. Another's `ACCEPT` got `ERR busy` after 120 s, and a third's
   `REORDER` waited for 119 s. NOTES.md says this of short memory, but with 24 GiB and about 350 MB in
   use, 20 clients that didn't read held both for 57 s.
4. **Dropping a mod that others need gives a clean scan.** Upload `town` (`ADD inn`) and `quest`
   (`SET map start @inn`, `SET inn song reel`). `SCAN quest` warns of both values, but after
   `DROP town`, `SCAN` gives `records=0`.
5. **`1` and `1.0` conflict,** since values are compared as text.
6. **There's no sign-in or undo,** so anyone who can connect can drop a mod and its rules.

### What was tried
All of this was on the built server, at a fixed port, so that it served on several cores.
- 40,000 random steps over six connections, with 85 kills, against a model written for this review.
  Every reply matched. Of a `COMPARE`, only the records were checked, and `EXPLAIN` was read by hand.
- 30,000 writes from 12 clients at once, replayed in order of revision. Each of the 8,538 `ACCEPT`s
  that succeeded added just the pairs that were open before it. 200 busy writers didn't starve one.
- The ticket's case 7, and 4,000 mods with the longest names and 47,922 pairs in one chain, which took
  0.5 s to accept. On 6 million lines, `ACCEPT` took 4.5 s and `PAIRS` 4.6 s.
- A kill at 20 moments of a large `ACCEPT`, which left all of its rules or none. A write that the disk
  refused (`ERR unsaved`), a data file cut short (exit 4), and two servers on one folder (exit 3).
- Memory limits of 100 to 400 MiB with 30 calls at once, and a full pack that was restarted, drained
  and filled again. Only at 100 MiB were connections reset, as README.md warns.
- Requests that were cut off, CRLF, a byte order mark, HTTP, a 3 MiB line, odd revisions, mods named
  `END` and `OVER`, and values with control characters, quotes and `@`.
