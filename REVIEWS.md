# Reviews

## 2027-01-07, after ACCEPT was added (45bde14)
No bug was found.

### For the owner to decide
README.md or NOTES.md allows each of these, but they could hurt a user. The worst is first.

1. **One mod that deletes records is enough to get an ACCEPT refused.** Upload `trim` (`DELETE bow`,
   `SET axe damage 1`), and then `patch` (`SET bow range 9`, `SET axe damage 2`). `ACCEPT` gives
   `ERR cycle`. It's common at the ticket's size: in random packs of 300 mods and about 4,700 pairs,
   it happened in all 12 where any mod deleted ten records. Each refusal names one loop, so settling
   them took 8 to 16 rounds of `PREFER` and `ACCEPT` with one such mod, 38 to 137 with ten, and 182 to
   261 with thirty. The ticket wanted one call. This bears on the first open question in NOTES.md.
2. **After an ACCEPT, TRIAGE hides conflicts that nobody has read.** Upload `a` (`SET x f 1`), `b`
   (`SET x f 2`, `SET y f 2`) and `c` (`SET y f 3`), and `ACCEPT`. Upload `a` again with `ADD z` too,
   and `c` with `DELETE z`. `TRIAGE` gives `records=0`, though `a` and `c` had never conflicted, since
   `c` outranks `a` through `b`. When 10 of 300 random mods were replaced after an `ACCEPT`, 155 of the
   218 new pairs were already `ACCEPTED`. That follows the rules, but the ticket hopes to "only read
   what's new".
3. **Slow readers can stop all writes, by way of an ACCEPT.** Upload two mods, with 128-letter names,
   that set the same 30,000 fields of one record. With `STET_MEMORY` at 1 GiB, have one client
   `EXPLAIN` it and read 64 KB a second. Another's `ACCEPT` got `ERR busy` after 120 s, and a third's
   `REORDER` waited for 119 s. NOTES.md says this of short memory, but with 24 GiB and about 350 MB in
   use, 20 clients that didn't read held both for 57 s.
4. **Dropping a mod that others need gives a clean scan.** Upload `town` (`ADD inn`) and `quest`
   (`SET map start @inn`, `SET inn song reel`). `SCAN quest` warns of both values, but after
   `DROP town`, `SCAN` gives `records=0`.
5. **`1` and `1.0` conflict,** since values are compared as text.
6. **There's no sign-in or undo,** so anyone who can connect can drop a mod and its rules.

### What was tried
All of this was on the built server, at a fixed port, so that it served on several cores.
- 40,000 random steps over six connections, with 85 kills, against a model written for this review.
  Every reply matched. Of a `COMPARE`, only the records were checked, and `EXPLAIN` was read by hand.
- 30,000 writes from 12 clients at once, replayed in order of revision. Each of the 8,538 `ACCEPT`s
  that succeeded added just the pairs that were open before it. 200 busy writers didn't starve one.
- The ticket's case 7, and 4,000 mods with the longest names and 47,922 pairs in one chain, which took
  0.5 s to accept. On 6 million lines, `ACCEPT` took 4.5 s and `PAIRS` 4.6 s.
- A kill at 20 moments of a large `ACCEPT`, which left all of its rules or none. A write that the disk
  refused (`ERR unsaved`), a data file cut short (exit 4), and two servers on one folder (exit 3).
- Memory limits of 100 to 400 MiB with 30 calls at once, and a full pack that was restarted, drained
  and filled again. Only at 100 MiB were connections reset, as README.md warns.
- Requests that were cut off, CRLF, a byte order mark, HTTP, a 3 MiB line, odd revisions, mods named
  `END` and `OVER`, and values with control characters, quotes and `@`.
