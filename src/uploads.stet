// Receives the lines of an upload, which end with END, and saves the mod.
import server/config
import server/listener
import server/slots
import ./memory
import ./mods { Mod }
import ./names { Name }
import ./protocol
import ./refusal { bad, Refusal }
import ./state { database }
import ./writes

const max_lines = 100_000
const max_bytes = 16 << 20

// Only a few uploads that are larger than this are held in memory at once.
const small_bytes = 64 << 10

type Upload { mod: Mod = Mod(), lines: Size = 0, bytes: Size = 0, has_ended: Bool = false }

// Returns the pack's new revision. Even if the upload is refused, all of its lines are read, so
// that none is taken for a call.
pub fn receive(edit connection: listener.Connection, name: Name) -> Int {
  var upload = Upload {}
  upload.read_and_save(edit connection, name) catch Refusal(refusal) {
    has_ended = upload.has_ended
    upload = Upload {}  // The rest may be slow to arrive, so don't hold the memory until then.
    if not has_ended { skip(edit connection) }
    fail refusal
  }
}

// Discards the lines of an upload.
pub fn skip(edit connection: listener.Connection) {
  while not is_end(connection.read_line(protocol.max_line_size)) {}
}

fn is_end(line: [u8]) -> Bool { line.trim().equals_no_case_ascii("END") }

fn Upload.read_and_save(edit self, edit connection: listener.Connection, name: Name) -> Int {
  while not @has_ended and @bytes <= small_bytes { @read_line(edit connection) }
  if @has_ended { return writes.with_others(() => @save(name)) }

  slots.run_when_free("large uploads", () => 4, 2m, max_per_tenant: 3, () => {
    while not @has_ended {
      // A mod that's arriving may double in size as its table grows.
      if not memory.has_spare(@memory_to_add(name) / 8) { fail no_memory() }
      @read_line(edit connection)
    }

    writes.with_others(() => @save(name))
  }) else fail Refusal { code: :busy, message: "too many large uploads are in progress" }
}

fn Upload.save(self, name: Name) -> Int {
  // Replacing takes a little less than adding and removing would. The pack keeps about a sixth.
  to_add = @memory_to_add(name)
  to_save = max(to_add, to_add / 4 * 3 + database.state().memory_to_remove(name))
  to_remove = memory.to_remove(name, @mod.patches.size, @mod.name_bytes())

  memory.when_free(to_save, () => {
    to_remove_any = database.state().memory_to_drop_any(to_remove)
    can_grow = memory.has_room_to_keep(to_add / 6, to_remove_any)
    can_refill = @bytes <= small_bytes and memory.has_room_to_refill(to_add / 6, to_remove_any)
    if not config.has_memory_for_growth(to_save) or not (can_grow or can_refill) {
      fail no_memory()
    }

    if database.state().mods.has(name) { writes.note_size() }
    largest_size = writes.largest_size()
    writes.save(to_save, state => {
      state.upload(name, @mod)
      if not can_grow and state.size() > largest_size { fail no_memory() }
    })
  })
}

fn Upload.memory_to_add(self, name: Name) -> Size { memory.to_add(name, @mod.patches.size, @bytes) }

fn no_memory() -> Refusal {
  Refusal { code: :unsaved, message: "the server doesn't have the memory for this mod" }
}

fn Upload.read_line(edit self, edit connection: listener.Connection) {
  line = connection.read_line(protocol.max_line_size)
  @has_ended = is_end(line)
  if @has_ended { return }

  @lines += 1
  @bytes += line.size
  if @lines > max_lines or @bytes > max_bytes {
    fail Refusal { code: :limit, message: "a mod may have {max_lines} lines and 16 MiB" }
  }

  text = (line.utf8() else fail bad("line {@lines}: it isn't UTF-8")).trim()

  // Otherwise a file whose lines end in a bare CR would pass for one comment, or one value.
  if text.has('\r') {
    fail bad("line {@lines}: it has a CR inside it (lines end in LF or CRLF)")
  }

  if text.is_empty() or text.starts_with("#") { return }
  @mod.add_line(text) catch refusal { fail bad("line {@lines}: {refusal.message}") }
}
