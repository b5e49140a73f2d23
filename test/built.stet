// Starts the built server and calls it, for the scripts in this folder.
import exec
import net
import settings
import streams

pub unique type Client {
  pub socket: net.Conn,
  lines: streams.LineReader = streams.LineReader.new(8 << 20),
}

fn server_port() -> net.Port { settings.port("PORT") else panic("PORT isn't set") }

pub fn Client.new() -> Client { Client { socket: net.connect("127.0.0.1", server_port()) } }

// Reads to the end of a reply, and returns its number of findings and its last line.
pub fn Client.read_reply(edit self) -> (Int, Text) {
  var count = 0
  while @socket.next_line(edit @lines) {
    line = @lines.line().utf8_lossy()
    if line.words().get(1) is some("OK" | "ERR" | "BYE") { return (count, line) }
    count += 1
  }

  panic("the connection closed with no reply")
}

// Panics unless the reply has that many findings and that last line.
pub fn Client.expect_reply(edit self, findings: Int, last: Str) {
  (count, line) = @read_reply()
  if count != findings or line != last {
    panic("got {count} lines and {line}, not {findings} and {last}")
  }
}

pub fn Client.call(edit self, request: Str, findings: Int, last: Str) {
  @socket.add("{request}\n")
  @expect_reply(findings, last)
}

pub fn Client.try_call(edit self, request: Str) -> (Int, Text) {
  @socket.add("{request}\n")
  @read_reply()
}

pub fn Client.upload(edit self, mod: Str, lines: [Text], last: Str) {
  @call(upload_request(mod, lines), 0, last)
}

pub fn upload_request(mod: Str, lines: [Text]) -> Text { "u UPLOAD {mod}\n{lines.join("\n")}\nEND" }

pub fn start_server(memory: Int) -> exec.Child {
  program = Env.get("PROGRAM") else panic("PROGRAM isn't set")
  command = exec.any_program(program, ["--listen", "127.0.0.1:{server_port()}"])
  limit = exec.Variable { name: "STET_MEMORY", value: "{memory}" }
  start = exec.Start { output: :pipe, error: :inherit, env: [limit] }
  :started(server) = exec.start(command, start) else panic("the server didn't start")
  if Exec.stream(server, :output)?.next() is none { panic("the server didn't start") }
  server
}

pub fn long_name(number: Int) -> Text { number.zero_pad(128) }
