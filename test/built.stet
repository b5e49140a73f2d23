// Starts the built server and calls it, for the scripts in test/ and slow/. Each runs in an empty
// folder, with the program in PROGRAM and a free port in PORT.
import exec
import io
import net
import settings
import streams
import tasks

// ## Starting it

// This is removed before each check, so it isn't the folder that a real server uses by default.
const folder: Path = "test-data"

// Runs `check` on a server that has an empty pack and that much memory, and then stops it.
pub fn with_server<E>(megabytes: Int, check: fn() fails E) {
  remove_pack()
  after_restart(megabytes, check)
}

// The same, but the server is killed.
pub fn with_server_then_kill<E>(megabytes: Int, check: fn() fails E) {
  remove_pack()
  server = start_server(megabytes)
  check()
  _ = exec.stop(server, :kill, 10s)
}

// Runs `check` on the pack that the last server left. Call this just after one of those two.
pub fn after_restart<E>(megabytes: Int, check: fn() fails E) {
  server = start_server(megabytes)
  check()
  if exec.stop(server, :term, 30s) is not :exited(0) { panic("the server didn't stop cleanly") }
}

fn start_server(megabytes: Int) -> exec.Child {
  command = server_command(["--listen", "127.0.0.1:{server_port()}"])
  limit = exec.Variable { name: "STET_MEMORY", value: "{megabytes << 20}" }
  start = exec.Start { output: :pipe, error: :inherit, env: [limit] }
  :started(server) = exec.start(command, start) else panic("the server didn't start")
  if Exec.stream(server, :output)?.next() is none { panic("the server didn't start") }
  server
}

pub fn server_command(arguments: [Text]) -> exec.Command {
  exec.any_program(
    Env.get("PROGRAM") else panic("PROGRAM isn't set"),
    ["--data", "{folder}"] + arguments,
  )
}

pub fn server_port() -> net.Port { settings.port("PORT") else panic("PORT isn't set") }

fn remove_pack() {
  if io.stat(folder) is not none { io.remove_tree(folder) }
}

pub fn folder_size() -> Int {
  io.list_names(folder).sum(name => io.stat("{folder}/{name}")?.size else 0) catch e {
    panic("the data folder can't be read: {e}")
  }
}

// ## Calling it

pub unique type Client {
  pub socket: net.Conn,
  lines: streams.LineReader = streams.LineReader.new(8 << 20),
}

pub fn Client.new() -> Client { Client { socket: net.connect("127.0.0.1", server_port()) } }

// Reads to the end of a reply, and returns its number of findings and its last line.
pub fn Client.read_reply(edit self) -> (Int, Text) {
  var count = 0
  while @socket.next_line(edit @lines) {
    line = @lines.line().utf8_lossy()
    if line.words().get(1) is some("OK" | "ERR" | "BYE") { return (count, line) }
    count += 1
  }

  panic("the connection closed with no reply")
}

// Panics unless the reply has that many findings and that last line.
pub fn Client.expect_reply(edit self, findings: Int, last: Str) {
  (count, line) = @read_reply()
  if count != findings or line != last {
    panic("got {count} lines and {line}, not {findings} and {last}")
  }
}

pub fn Client.call(edit self, request: Str, findings: Int, last: Str) {
  @socket.add("{request}\n")
  @expect_reply(findings, last)
}

pub fn Client.try_call(edit self, request: Str) -> (Int, Text) {
  @socket.add("{request}\n")
  @read_reply()
}

// Tries again until the call gets OK, and panics if that takes longer than `patience`.
pub fn Client.expect_ok(edit self, request: Str, patience: Duration = 0s) {
  began = Clock.monotonic()
  loop {
    (_, last) = @try_call(request)
    if last.contains(" OK ") { return }
    if Clock.monotonic() - began >= patience { panic("{request.first_bytes(20)} got {last}") }
    _ = tasks.sleep(200ms)
  }
}

// While queries run, the write with this tag may be refused. Any other call has to get OK.
pub fn Client.expect_answer(edit self, write_tag: Str) {
  (_, last) = @read_reply()
  if not last.contains(" OK ") and not last.starts_with("{write_tag} ERR unsaved ") {
    panic("a call got {last}")
  }
}

pub fn Client.upload(edit self, mod: Str, lines: [Text], last: Str) {
  @call(upload_request(mod, lines), 0, last)
}

pub fn upload_request(mod: Str, lines: [Text]) -> Text { "u UPLOAD {mod}\n{lines.join("\n")}\nEND" }

pub fn long_name(number: Int) -> Text { number.zero_pad(128) }

pub data Order { revision: Int, mods: List<Text> }

pub fn show_order() -> Order {
  var client = Client()
  (_, last) = client.try_call("o ORDER")
  [_, "OK", revision, order] = last.words().list() else panic("ORDER got {last}")
  Order {
    revision: revision.trim_prefix("revision=").to_int() else panic("ORDER got {last}"),
    mods: order.trim_prefix("order=").split(',').map(mod => copy mod),
  }
}

// ## Running it short of memory

pub const no_room_for_mod = "ERR unsaved the server doesn't have the memory for this mod"
pub const no_room_for_rules = "ERR unsaved the server doesn't have the memory for these rules"
pub const call_does_not_fit = "ERR busy the server doesn't have the memory for this call"

// Sends uploads, numbered from 0, until there's no room for one. Returns how many were saved.
pub fn upload_until_full(request: fn(Int) -> Text) -> Size {
  var client = Client(), saved: Size = 0
  loop {
    (_, last) = client.try_call(request(saved))
    if last == "u {no_room_for_mod}" { return saved }
    if not last.starts_with("u OK ") { panic("upload {saved} got {last}") }
    saved += 1
  }
}

// Uses up the server's memory with smaller and smaller mods.
pub fn fill_memory() {
  var mod = 0
  for count in [4_000, 400, 40] {
    _ = upload_until_full(_ => {
      mod += 1
      lines = List.filled_by(count, i => "SET book{mod}_{i} text {"x".repeat(900)}")
      upload_request("filler{mod}", lines)
    })
  }
}
