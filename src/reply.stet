// Writes the lines that a client is sent.
import ./names { Name }
import ./orders
import ./refusal { Refusal }
import ./state { State }

// Some of the lines that answer one call.
pub type Reply { tag: Name, pub readonly text: Text = "" }

pub fn Reply.new(tag: Name) -> Reply { Reply { tag } }

fn Reply.line(edit self, line: Str) { @text.add("{@tag} {line}\n") }

pub fn Reply.ok(edit self, revision: Int, details: Str = "") {
  @line(
    if details.is_empty() { "OK revision={revision}" } else { "OK revision={revision} {details}" }
  )
}

pub fn Reply.refuse(edit self, refusal: Refusal) {
  @line("ERR {refusal.code.name} {refusal.message}")
}

pub fn Reply.list_mods(edit self, state: State) {
  for (name, summary) in state.mods.all().to_list() {
    @line("MOD {name} records={summary.records} changes={summary.changes}")
  }

  @ok(state.revision, "mods={state.mods.size()}")
}

pub fn Reply.show_order(edit self, state: State) {
  @ok(state.revision, "order={orders.spelling(state.saved_order)}")
}
