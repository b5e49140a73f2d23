// Parses a request line, which is a tag, a command and the command's arguments.
import ./names { Name }
import ./refusal { bad, parse_name }

pub const max_line_size = 2 << 20  // Two of the longest orders fit in this.

pub table Command | usage: Str {
  mods            | "MODS"
  upload          | "UPLOAD mod, then its lines, then END"
}

pub type Request = list_mods | upload(mod: Name)

// The client chooses each call's tag, and every line of the reply begins with it.
pub data Call { tag: Name, command: Command, arguments: List<Text> }

// Returns none unless the line begins with a tag and a known command.
pub fn parse_call(line: [u8]) -> Call? {
  words = (try line.utf8()).words().map(word => copy word)
  [tag, command, ..] = words else return none
  Call {
    tag: try Name.of(tag),
    command: try Command.from_name(command.lower_ascii()),
    arguments: copy words[2..],
  }
}

pub fn Call.request(self) -> Request {
  match (@command, @arguments[..]) {
    (:mods, []) => :list_mods
    (:upload, [mod]) => :upload(parse_name(mod, "a mod"))
    else => fail bad("usage: {@command.usage}")
  }
}
