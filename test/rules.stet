// Checks the built server with 4,000 mods in one chain of 50,000 rules, all with the longest names.
import ./built { Client, long_name, upload_request, with_server }

const max_mods = 4_000
const records = 10
const mods_per_reorder = 200

// Each mod overrides those before it, and has a rule over each of the last 12 or 13 of them, which
// makes 50,000. Returns the revision, which is the number of writes.
fn save_chain(edit client: Client, mods: [Text]) -> Int {
  for i, mod in mods {
    client.expect_ok(upload_request(mod, List.filled_by(records, r => "SET r{r} x {i}")))

    // Each write checks the saved order, so they're quicker while it's short.
    if (i + 1) % mods_per_reorder == 0 { client.expect_ok("r REORDER -") }
  }

  for i in 1..mods.size {
    losers = mods[..i].last_items(if i <= 2_090 { 13 } else { 12 })
    client.expect_ok("p PREFER {mods[i]} {losers.join(",")}")
  }

  client.expect_ok("r REORDER {mods.join(",")}")
  (uploads, prefers, reorders) = (mods.size, mods.size - 1, mods.size / mods_per_reorder + 1)
  uploads + prefers + reorders
}

fn time_call(edit client: Client, request: Str, findings: Int, last: Str) -> Duration {
  began = Clock.monotonic()
  client.call("t {request}", findings, "t {last}")
  Clock.monotonic() - began
}

fn check_longest_chain() {
  var client = Client()
  mods = List.filled_by(max_mods, long_name)
  revision = save_chain(edit client, mods)
  ok = "OK revision={revision}"

  (bottom, top, backward) = (mods[0], mods[max_mods - 1], mods.reversed())
  lost = records * (max_mods - 1)
  scan_time = time_call(edit client, "SCAN", records + lost, "{ok} records={records}")
  calls: List<(Text, Int, Text)> = [
    ("RULES", 50_000, "{ok} rules=50000"),
    ("TRIAGE", 0, "{ok} records=0 accepted={lost}"),
    ("TRIAGE {bottom},{top}", 0, "{ok} records=0 accepted={records}"),
    ("TRIAGE {backward.join(",")}", records + lost, "{ok} records={records} accepted=0"),
    ("PAIRS", max_mods - 1, "{ok} pairs={max_mods - 1}"),
    ("SORT {backward.join(",")}", max_mods - 1, "{ok} order={mods.join(",")}"),
    ("PREFER {top} {backward[1..].join(",")}", 0, "ERR limit a pack may have 50000 rules"),
    ("UNPREFER {top} {backward[1]}", 0, "OK revision={revision + 1}"),
    ("PREFER {backward[2]} {bottom}", 0, "OK revision={revision + 2}"),
    ("PREFER {backward[2]} {backward[3]}", 0, "OK revision={revision + 3}"),
    ("DROP {mods[1_000]}", 0, "OK revision={revision + 4}"),
    ("RULES", 50_000 - 26, "OK revision={revision + 4} rules=49974"),
  ]

  // Each takes a quarter of a second or less. This leaves a margin for a busy machine.
  for (request, findings, last) in calls {
    taken = time_call(edit client, request, findings, last)
    if taken > scan_time + 3s { panic("{request.first_bytes(20)} took {taken}") }
  }

  (_, refusal) = client.try_call("p PREFER {bottom} {top}")
  if not refusal.starts_with("p ERR cycle the saved rules put {top}")
      or not refusal.ends_with(bottom) {
    panic("the cycle got {refusal.first_bytes(200)}")
  }
}

fn main() { with_server(400, check_longest_chain) }
