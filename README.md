# Mod Conflict Inspector

This is a server for the organizers of a shared pack of game mods. When several mods change the same
record of a game, such as a sword, the ones that load later can silently undo the earlier ones.

You upload what each mod does to the game's records. The server then tells you which mod wins each
field, which changes are lost, and which references are left pointing at nothing. It can compare two
loading orders, and you can save rules that say which overrides you intend. Several organizers can use
it at once, over TCP.

The way that it works out each record's findings is proved, and the server around that is tested.
[The last section](#whats-proved-and-whats-tested) says exactly which is which.

## Scan your first pack
Build the server in the project's folder, and start it. It keeps one pack, in the folder that `--data`
names. It's ready when it prints `listening on 127.0.0.1:7400`, and Ctrl-C stops it.

```sh
stet build
tmp/main --listen 127.0.0.1:7400 --data data
```

The server reads and writes lines of text, so Bash is all the client that you need. In a second
terminal, run `bash` and paste these functions. `call` sends a command and prints its reply, and
`upload` does the same for a mod's name and its file.

```bash
send() (
  exec 3<>/dev/tcp/127.0.0.1/7400
  cat >&3
  sed -E -e 's/^[^ ]+ //' -e '/^(OK|ERR|BYE) /q' <&3
)
call() { echo "1 $*" | send; }
upload() { lines=$(cat "$2") && printf '1 UPLOAD %s\n%s\nEND\n' "$1" "$lines" | send; }
```

A mod's file has a line for each change that it makes. Write two mods, upload them, and scan the pack:

```bash
cd "$(mktemp -d)"

cat > sharp.txt <<'EOF'
SET sword damage 9
SET sword name Iron Sword
APPEND sword effects @bleed
EOF

cat > heavy.txt <<'EOF'
SET sword damage 12
SET sword name Iron Sword
DELETE bleed
EOF

upload sharp sharp.txt
upload heavy heavy.txt
call SCAN
```

That prints:

```text
OK revision=1
OK revision=2
RECORD sword
LOST sharp SET damage 9 OVERRIDDEN BY heavy
DANGLING ITEM effects @bleed FROM sharp DELETED BY heavy
OK revision=2 records=1
```

`heavy` was uploaded last, so it loads last, and its damage replaces that of `sharp`. It also deletes
the effect that `sharp` gives the sword. The two mods agree on the sword's name, so that isn't reported.

Next, see what would change if they swapped places, and what the sword is like with `heavy` alone. `*`
stands for the saved order, and needs quotes in a shell.

```bash
call COMPARE '*' heavy,sharp
call EXPLAIN sword heavy
```

```text
RECORD sword
FIRST FIELD damage 12 FROM heavy
SECOND FIELD damage 9 FROM sharp
OK revision=2 records=1
RECORD sword
ORIGINAL
FIELD damage 12 FROM heavy
FIELD name "Iron Sword" FROM heavy
KEPT heavy SET damage 12
KEPT heavy SET name "Iron Sword"
OK revision=2
```

## Before you rely on it
- **There's no sign-in and no undo.** Listen only where everyone who can connect may change the pack.
- **Stop the server before you restore a backup.** If the data folder is swapped while the server runs,
  writes are still confirmed, but they go to the folder that was moved away and are lost with it.
- **After an `ACCEPT`, a chain of rules can accept a new conflict that nobody has read.** If it put `c`
  over `b` and `b` over `a`, then `TRIAGE` also hides whatever a new version of `c` undoes in `a`. `SCAN`
  still shows it.
- **When memory is short, a slow reader can hold up an `ACCEPT`, and so all writes.** The `ACCEPT` waits
  for the memory that the reader's reply is using, and other writes wait for the `ACCEPT`.
- **A client's scans may run on after it has gone.** The server only notices when it has something to
  send, so `CANCEL` a long scan before you disconnect.

## A mod's lines
| Line | What it does |
|-|-|
| `ADD record` | Creates the record. If it exists, it starts afresh, with nothing from earlier mods. |
| `SET record field value` | Sets a field. |
| `APPEND record list value` | Puts an item in a list. A list holds each item once, in no order. |
| `REMOVE record list value` | Takes an item out of a list. |
| `DELETE record` | Deletes the record. Later changes to it are lost, until a mod adds it again. |

A **value** is `@record` for a reference, or a JSON string, or else the rest of the line as text.
Blank lines and those that begin with `#` are skipped. A `#` after a value is part of it, so
`SET x f 9 # note` sets `9 # note`. The lines' order doesn't matter, and a mod that contradicts itself
is refused.

Lines end in LF or CRLF. One that has a CR with text on both sides gets `ERR bad`, even if it's a
comment. To put a CR in a value, write `\r` in a JSON string.

## Commands
The last line of a reply is `OK revision=N`, or else `ERR`, a code and a message. A reply with no `OK`
line is incomplete. The revision counts the pack's writes, and says which version the whole reply
describes.

| Command | What it does |
|-|-|
| `UPLOAD mod` | Reads the mod's lines, up to `END`. A new mod joins the end of the saved order. An existing one is replaced, and keeps its place. |
| `DROP mod` | Removes a mod from the pack and the saved order. |
| `MODS` | Lists the mods, as `MOD name records=N changes=N`. |
| `ORDER` | Gives the saved order, as `order=…` in the `OK` line. |
| `REORDER order [revision]` | Saves an order. With a revision, it's refused if anyone has written since. |
| `EXPLAIN record [order]` | Gives the record's status, its final values, the fate of each change, and its orphaned values and dangling references. |
| `SCAN [order]` | Streams the records that have lost changes, orphaned values or dangling references. |
| `COMPARE order order` | Streams the records that differ, with what each side has. |
| `PREFER winner losers` | Saves a rule that the winner should win over each loser. |
| `UNPREFER winner losers` | Removes those rules. |
| `ACCEPT [order [revision]]` | Saves a rule for each pair that `PAIRS` would list as `OPEN`, unless it would close a loop. |
| `RULES` | Lists the rules in byte order, as `RULE winner OVER loser`. |
| `PAIRS [order]` | Sums up a scan's lost changes, by pair of mods. |
| `TRIAGE [order [mod]]` | Streams what a scan would, without the changes that rules accept. |
| `SORT [order]` | Proposes an order of the same mods that keeps the rules, and saves nothing. |
| `CANCEL tag` | Ends a scan or a comparison that's running or waiting on this connection. |

An **order** is mods' names with commas between them, and later mods load over earlier ones. A mod
that's left out isn't loaded. `*` is the saved order, which is the default, and `-` is no mods.

A **name**, of a mod, a record, a field, a list or a call, is 1 to 128 ASCII letters, digits and
`_-.:/`, and doesn't begin with `-`. Case matters in names, and not in commands.

The error codes are `bad`, `unknown` (no such mod, rule or call), `cycle`, `stale`, `limit`, `busy`,
`canceled`, `unsaved` and `unconfirmed`. A write that gets an error wasn't saved, unless that's
`unconfirmed`. After that, or no reply, it may have been.

## Findings
Records come in the byte order of their names, and each one's lines follow `RECORD name`. A value is
written as one word or as a JSON string.

| Line | What it means |
|-|-|
| `ORIGINAL`, `ADDED BY mod`, `DELETED BY mod` | The record's status. If no loaded mod adds or deletes it, it's taken for the game's own, and only the mods' changes to it are known. |
| `FIELD field value FROM mod`, `ITEM list value FROM mod` | A final value, and the last mod to supply it. |
| `REMOVED list value BY mod` | An item that was taken out. |
| `KEPT mod change` | The record ends up as this change asked, even if a later mod repeated it. |
| `LOST mod change cause BY mod` | It doesn't. The cause is `OVERRIDDEN` by a different change, `DELETED` with the record, or `REPLACED` by an `ADD`. |
| `ORPHANED … UNLOADED mod` | This final field or item is in a missing record, which that mod adds. |
| `DANGLING … DELETED BY mod` | This final value refers to a deleted record. |
| `DANGLING … UNLOADED mod` | This final value refers to a missing record, which that mod adds. |
| `FIRST …`, `SECOND …` | In a comparison, a status or a value under that order. A side is left out where no mod's change applies. |

A lost change is blamed on the mod that has the last word, and not on the first to undo it.

Two orders differ in a record if its status or any of its values does. Which mod supplied them
doesn't count.

### Missing records
A record is **missing** under an order if no loaded mod adds or deletes it, but a mod in the pack that
isn't loaded adds it. If several do, `UNLOADED` names the first in byte order. A value may be both
orphaned and dangling, and an item that was removed is neither. The `ORPHANED` lines follow the `KEPT`
and `LOST` lines, and the `DANGLING` lines come last, each group in byte order.

These lines are only warnings. A missing record is still `ORIGINAL`, with the same values and
verdicts, and `COMPARE` takes no notice. The server doesn't know what the game has, so the rule has
two limits:
- A record from a mod that was never uploaded, or was dropped, still passes for the game's.
- A game's record that an unloaded mod adds afresh is reported as missing.

## Rules
A rule says that one mod should win over another, so that you needn't read their conflicts again.

A mod **outranks** every mod that a chain of rules leads down to, even through mods that aren't
loaded. A lost change is **accepted** if the mod that's blamed outranks the one that made it. Orphaned
and dangling values never are. This goes on from the example above:

```bash
call PREFER heavy sharp
call PAIRS
call TRIAGE
call SORT heavy,sharp
```

```text
OK revision=3
PAIR heavy OVER sharp changes=1 records=1 ACCEPTED
OK revision=3 pairs=1
RECORD sword
DANGLING ITEM effects @bleed FROM sharp DELETED BY heavy
OK revision=3 records=1 accepted=1
MOVED heavy AFTER sharp
OK revision=3 order=sharp,heavy
```

- `PREFER` and `UNPREFER` take losers with commas between them, and are saved whole or not at all.
  The first of these refusals applies: `bad` for a wrong form or a mod that's named twice, `unknown`,
  `cycle` if a mod would outrank itself, and `limit`. A `cycle` message names a chain that's in the
  way.
- Replacing a mod keeps its rules, and dropping it removes them. Rules never change the saved order or
  what `EXPLAIN`, `SCAN` and `COMPARE` find, and `REORDER` may break them.
- `PAIR blamed OVER maker` is `ACCEPTED`, or `AGAINST` if the maker outranks the blamed mod, or else
  `OPEN`. Most changes come first, with ties in byte order of the blamed mod and then the maker.
- `TRIAGE` with a mod considers only the lines that name it after `LOST`, `FROM`, `BY` or `UNLOADED`.
  `accepted` counts the considered lines that were left out.
- `SORT` fills each place with the earliest unplaced mod that outranks no unplaced one. Each mod that
  was before one that it outranks gets a `MOVED` line, with the last that it outranks in the new order.

### Accepting an order
`ACCEPT` puts the blamed mod over the maker for each `OPEN` pair, even if the other new rules imply it.
This removes the rule from above, and gets it back by accepting the saved order as it is at revision 4:

```bash
call UNPREFER heavy sharp
call ACCEPT '*' 4
```

```text
OK revision=4
RULE heavy OVER sharp
OK revision=5 added=1
```

- It's one write, of ordinary rules, and adds one to the revision even if no pair is open. The pairs
  are those of the pack just before that write, and the saved order stays as it is.
- Pairs can form a loop, as when two mods are each `OPEN` over the other. So it first takes the pairs
  whose blamed mod loads after the maker in the call's order, and then the others, each group in byte
  order of the blamed mod and then the maker. A pair is skipped if its maker already outranks its
  blamed mod, by the saved rules and those taken so far. It then stands as `AGAINST`.
- After the `RULE` lines come `SKIPPED blamed OVER maker` lines. Each kind is in byte order of the
  blamed mod and then the maker, and `added` counts only the rules.
- The first of these refusals applies: `bad`, `stale` if you gave a revision and anyone has written
  since, `unknown`, and `limit`. Nothing is saved then. Every `OPEN` pair counts toward the limit, even
  one that would be skipped.
- It takes about as long as `PAIRS`, and can't be canceled. Meanwhile other writes wait, and other
  connections' queries go on.

## Limits
A pack has up to 4,000 mods and 50,000 rules, and a mod up to 100,000 lines and 16 MiB. All of the
pack's lines about one record may add up to 1 MiB.

## Writing your own client
A call is one line of UTF-8, with a tag of your choice, a command and its arguments. Every line of the
reply begins with that tag. So `a SCAN -` gets `a OK revision=5 records=0`. The functions above use the
tag `1`, and take it off each line that they print.

You needn't wait for a reply before the next call, as long as you keep reading. Calls begin in the
order that you send them, except that a `CANCEL` goes ahead of waiting scans. Scans and comparisons then
take turns, so their lines are interleaved, but one record's lines always stay together. `PAIRS` and
`TRIAGE` run as scans do, and count as scans for `CANCEL` and the limits.

A connection runs 32 scans and comparisons at once, and more wait. A `CANCEL` takes effect within a
second if only scans, up to 200 of them, are waiting ahead of it, and you keep reading. It waits behind
any other call. A request or an upload has 5 minutes to arrive, and an idle connection is closed after
10.

The server sends `* BYE` and a reason before it closes a connection, as it does for a line that isn't a
call, or one that reuses the tag of a call that's running or waiting.

## Running the server
`--listen` is required, and the data folder is `data` unless you name another. The server exits with 2
for a bad option, 3 if another server is using the folder, 4 if the data is damaged, and 1 for any other
failure.

A pack that was saved before there were rules opens with none. A release from that time can't open a
pack that has rules.

### Disk
For the data folder, allow twelve times the pack's size, plus 500 MB, however often mods are replaced.
The pack's size is about that of its mods' lines, with the mod's name and 10 bytes added to each, and
an `ADD` or a `DELETE` counted three times. The server rewrites the folder once it's about four times
the pack plus 64 MiB, which needs up to as much again for a moment. Writes wait meanwhile, for about a
second for each 50 MB of the pack, and queries go on.

### Memory
The server may use the machine's memory, or as much as `STET_MEMORY` says. The pack is held in memory,
and saving the largest mod takes about 500 MB more for a second or so, or 800 MB if it replaces another.

An upload or a rule gets `ERR unsaved` unless it leaves room to drop the pack's largest mod and to
report on a large record, which is at most about 500 MB, with a margin of up to 120 MB. An upload of up
to 64 KiB may use that margin and most of the room for reports, if the pack is then no larger than it
was before some mod was dropped or replaced, since the server started. So it fits where mods were
dropped. A larger one may need a restart first.

While a query that began before the latest write is running, a `DROP` or an `UNPREFER` needs room as an
upload does, and any write but a `REORDER` may get `ERR unsaved`. That passes within seconds of the
query's end.

Calls that need much memory take turns, and get `ERR busy` after waiting for two minutes, or if they
don't fit at all. A `TRIAGE` or a `PAIRS` gets it at once if there's no room for what it has to keep.
These rules rest on estimates, so a server that is very short of memory may still reset a connection.

## What's proved, and what's tested
A proof covers every input, and a test covers only those that it tries. In short, it's proved that each
record's findings follow from the mods' changes, and that no mod ever outranks itself. Reading requests,
writing replies, surviving a crash, and the use of time, memory and disk are only tested.

`stet prove --thorough` checks the proofs, and `stet test --thorough --scripts` runs the tests.

### Where the proofs stop
These gaps apply to everything that's called proved below.
- Reading a request or a mod's line, handing it to the proved code, and writing the reply's lines are
  only tested. That includes which of a record's findings a reply shows.
- Most proofs about a write say what it does if it succeeds. That a good write isn't refused, and which
  error a bad one gets, are only tested, except where it says otherwise.
- The proofs rely on the store to keep what it's given. That a write survives a crash, and that a call
  sees the pack at one moment, are only tested.
- They don't rule out a panic, except in deciding whether a change is lost.
- They suppose that the pack is *valid*: no mod contradicts itself, a mod's `ADD` comes before its other
  changes, and the server's indexes agree with the mods' changes. It's proved that a new pack is valid,
  and that every write keeps it so. One that an earlier release saved isn't checked.

### Proved of the pack
- A well-formed line is refused as a contradiction exactly when it contradicts an earlier line of its
  mod. Otherwise the mod gains that change and no other.
- After an upload, the pack has exactly that mod's changes under its name, and after a `DROP` it has
  none. No other mod's changes are touched.
- Only `UPLOAD`, `DROP`, `REORDER`, `PREFER`, `UNPREFER` and `ACCEPT` save anything, so a comparison
  or a `SORT` leaves the saved order alone.

### Proved of the findings, for any order
- A record is worked out from exactly the loaded mods' changes to it, in the order that they load.
- Each final value is the last change to that field or item since the record was added, and names
  the mod that made it.
- Every change is either kept or lost. It's lost exactly when the record doesn't end up as it asked.
- A lost change is blamed on the mod that has the last word, and its cause is what that mod did. A mod
  that made the same change is never blamed.
- Exactly the final fields and items of a missing record are orphaned, and exactly the final values
  that refer to a deleted or a missing record dangle. Each is found once, with the mod that deleted
  the record, or the first in byte order that adds it.
- When every mod in the pack is loaded, nothing is missing.
- A scan lists exactly the records that have a lost change, an orphaned value or a dangling reference.
- A comparison lists exactly the records whose status or values differ, and finds the fields and items
  that do.
- A scan, a comparison or a `TRIAGE` works through the records in batches. Each batch lists its records
  once each and in order, and leaves no gap before the next. Running the batches in turn is only tested.
- A call never takes a record for deleted or missing because it was so under another call's order or
  revision. That calls affect each other's answers in no other way is only tested.

### Proved of the rules
- No write makes a mod outrank itself, or leaves a rule that names a mod that isn't in the pack. For an
  `ACCEPT`, that rests on a search for a cycle, which runs on every call before its rules are saved.
- A `PREFER` adds exactly its rules, an `UNPREFER` removes exactly its own, a `DROP` removes exactly
  those that name its mod, and an upload changes none.
- A `PREFER` only gets `cycle` if it would make one, and an `ACCEPT` never does.
- An `ACCEPT` adds a rule for exactly the open pairs that it doesn't skip, removes none and leaves the
  saved order alone. Afterward no pair of its order is open. A pair is open if one mod loses a change to
  the other and neither outranks the other. That `PAIRS` marks just those `OPEN` is only tested.
- It only skips a pair whose rule would make a mod outrank itself, given the rules afterward.
  The order in which it takes the pairs is only tested.
- The proof about `ACCEPT` supposes that nobody writes between finding the pairs and saving their rules.
  That's checked on every call, by the revision. Handing those rules to the write is only tested.
- `TRIAGE` keeps exactly a scan's findings, less the changes that the rules accept. With a mod, it keeps
  just those that name it. It lists exactly the records that have a finding left. The total in
  `accepted=` is only tested.
- `SORT`'s order has the same mods, each after all that it outranks. An order that's already so is
  unchanged. That it always finds an order is only tested.

### Checked on every write
The saved order has only the pack's mods, once each.

### Only tested
- The queries' exact replies are compared with a separate model, on random packs, with batches
  that end at any record. So are the whole server's, as several connections ask and one writes.
- That includes all that `PAIRS` gives, which order `SORT` chooses, and its `MOVED` lines. The model
  also checks which pairs an `ACCEPT` takes, and which it skips.
- Examples cover reading requests, the limits, and what each write does to the saved order. Uploads
  are tried with random line endings.
- Simulations cover crashes and disk failures during a write, organizers who act at once, slow
  clients and shutdowns, a `CANCEL` behind waiting scans, that a call describes the pack at one moment,
  and the time limits during a long scan that has nothing to report.
- Counts of steps check that a sweep's work is in proportion to the pack's lines, even if many
  unloaded mods add a record.
- test/readme.sh runs this page's examples, and compares what they print.
- test/run.stet runs the largest sizes through the built server, and test/memory.stet runs it short
  of memory. test/rules.stet and test/rules_memory.stet do the same for rules, and the first times
  each call with 50,000 rules in one chain. test/accept.stet accepts 49,770 pairs at once, settles
  24,976 loops, and runs `ACCEPT`s while others write.
- test/churn_memory.stet and slow/scans_memory.stet check that a full pack can be changed after scans
  have overlapped with writes. test/disk_use.stet and slow/disk.stet measure the data folder as mods
  are replaced, and a simulation covers crashes while it's rewritten.

The scripts in slow/ take minutes, so the gate doesn't run them. Build one with `stet build`, and run it
in an empty folder with `PROGRAM` and `PORT` set.
