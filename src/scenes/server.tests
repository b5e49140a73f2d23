// Starts the real main on a simulated network, disk and clock, and calls it as a client would.
import tasks
import server/scenarios { checkpoint, write_bytes }
import ../main
import ../work

// ## Starting it

pub fn with_server(scene: fn()) { with_program(main.main, scene) }

// Work takes no time in a simulation. Here, each of a sweep's turns takes `turn`.
pub fn with_slow_server(turn: Duration, scene: fn()) {
  with_program(() => with work.Turns = SlowTurns { length: turn } { main.main() }, scene)
}

pub fn with_program(program: fn() -> u8, scene: fn()) {
  scenarios.run(program, settings: ["--listen", "127.0.0.1:8090"], scene)
}

type SlowTurns { length: Duration }

SlowTurns is work.Turns {
  fn give_way(self) -> work.Turns.give_way {
    if tasks.sleep(@length) is :woke { :go_on } else { :stop }
  }
}

// ## Calling it
// A connection has a name. It's opened by its first call, and stays open.

// Sends lines, and returns what arrives, without its last newline.
pub fn send(connection: Str, lines: Str) -> Text {
  write_bytes(connection, "{lines}\n", 10s).bytes().utf8_lossy().trim_end()
}

// Sends nothing, and returns what arrives, with its last newline.
pub fn receive(connection: Str) -> Text { write_bytes(connection, "", 1s).bytes().utf8_lossy() }

// Sends lines, and returns all that arrives in that time, even after a pause.
pub fn send_and_wait(connection: Str, lines: [Text], time: Duration) -> Text {
  deadline = checkpoint().at + time.ms()
  requests = lines.map(line => "{line}\n").join("")
  var replies = write_bytes(connection, requests, time).bytes().utf8_lossy()
  while checkpoint().at < deadline {
    left = Duration.from_ms(deadline - checkpoint().at)
    replies += write_bytes(connection, "", left).bytes().utf8_lossy()
  }

  replies
}

pub fn upload(connection: Str, mod: Str, lines: [Str]) -> Text {
  send(connection, "u UPLOAD {mod}\n{lines.join("\n")}\nEND")
}

// Picks one call's lines out of several calls' replies.
pub fn lines_of(tag: Str, replies: Str) -> List<Text> {
  replies.lines().filter(line => line.starts_with("{tag} ")).map(line => copy line)
}

// Makes these writes, which have no tags, and expects the last to leave the pack at `revision`.
pub fn set_up(writes: [Str], revision: Int) {
  for done, write in writes {
    expect send("setup", "w {write}") == "w OK revision={revision - writes.size + done + 1}"
  }
}
