// Receives the lines of an upload, which end with END, and saves the mod.
import server/listener
import server/slots
import ./mods { Mod }
import ./names { Name }
import ./protocol
import ./refusal { bad, Refusal }
import ./room
import ./writes

const max_lines = 100_000
const max_bytes = 16 << 20

type Upload { mod: Mod = Mod(), lines: Size = 0, bytes: Size = 0, has_ended: Bool = false }

// Returns the pack's new revision. Even if the upload is refused, all of its lines are read, so
// that none is taken for a call.
pub fn receive(edit connection: listener.Connection, name: Name) -> Int {
  var upload = Upload {}
  upload.read_and_save(edit connection, name) catch Refusal(refusal) {
    has_ended = upload.has_ended
    upload = Upload {}  // The rest may be slow to arrive, so don't hold the memory until then.
    if not has_ended { skip(edit connection) }
    fail refusal
  }
}

// Discards the lines of an upload.
pub fn skip(edit connection: listener.Connection) {
  while not is_end(connection.read_line(protocol.max_line_size)) {}
}

fn is_end(line: [u8]) -> Bool { line.trim().equals_no_case_ascii("END") }

fn Upload.read_and_save(edit self, edit connection: listener.Connection, name: Name) -> Int {
  while not @has_ended and @bytes <= room.small_upload { @read_line(edit connection) }
  if @has_ended { return writes.upload(name, @mod, @bytes) }

  // Only a few larger ones are held in memory at once.
  slots.run_when_free("large uploads", () => 4, 2m, max_per_tenant: 3, () => {
    while not @has_ended {
      room.check_arriving(name, @mod, @bytes)
      @read_line(edit connection)
    }

    writes.upload(name, @mod, @bytes)
  }) else fail Refusal { code: :busy, message: "too many large uploads are in progress" }
}

fn Upload.read_line(edit self, edit connection: listener.Connection) {
  line = connection.read_line(protocol.max_line_size)
  @has_ended = is_end(line)
  if @has_ended { return }

  @lines += 1
  @bytes += line.size
  if @lines > max_lines or @bytes > max_bytes {
    fail Refusal { code: :limit, message: "a mod may have {max_lines} lines and 16 MiB" }
  }

  text = (line.utf8() else fail bad("line {@lines}: it isn't UTF-8")).trim()

  // Otherwise a file whose lines end in a bare CR would pass for one comment, or one value.
  if text.has('\r') {
    fail bad("line {@lines}: it has a CR inside it (lines end in LF or CRLF)")
  }

  if text.is_empty() or text.starts_with("#") { return }
  @mod.add_line(text) catch refusal { fail bad("line {@lines}: {refusal.message}") }
}
