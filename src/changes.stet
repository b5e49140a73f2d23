// What a mod can do to a record, and how that's written on the wire.
import json
import ./names { Name }
import ./refusal { bad, parse_name }

pub type Value = text(Text) | reference(record: Name)

pub type Change =
  | add
  | delete
  | set(field: Name, value: Value)
  | append(list: Name, item: Value)
  | remove(list: Name, item: Value)

// The part of a record that mods compete for. Each item of a list is a slot of its own, which is
// why two mods can edit one list without conflict.
pub type Slot = field(Name) | item(list: Name, item: Value)

// Returns none for a change to the whole record.
pub fn Change.slot(self) -> Slot? {
  match self {
    :add | :delete => none
    :set(field, _) => :field(field)
    :append(list, item) | :remove(list, item) => :item(list, item)
  }
}

// Returns the record that this change leaves a reference to.
pub fn Change.target(self) -> Name? {
  if self is :set(_, :reference(record)) | :append(_, :reference(record)) { record } else { none }
}

// Roughly the bytes that it takes, however its line was written.
pub fn Change.size(self) -> Size {
  match self {
    :add | :delete => 8
    :set(name, value) | :append(name, value) | :remove(name, value) => match value {
      :text(text) => 8 + name.size + text.size
      :reference(record) => 8 + name.size + record.size
    }
  }
}

// One mod's changes to a record are a lone DELETE, or change each slot once, after any ADD.
pub spec fn is_consistent(patch: [Change]) -> Bool {
  every second in 0..patch.size {
    every first in 0..second { may_follow(patch[first], patch[second]) }
  }
}

pub spec fn may_follow(first: Change, second: Change) -> Bool {
  first is not :delete and second is not :add | :delete and first.slot() != second.slot()
}

// ## Reading

// Parses a line of an upload, such as `SET sword damage 9`, into a record's name and its change.
pub fn parse(line: Str) -> (Name, Change) {
  (verb, after_verb) = first_word(line)
  (record, after_record) = first_word(after_verb)
  (name, value) = first_word(after_record)
  change: Change = match verb.upper_ascii() {
    "ADD" if name.is_empty() => :add
    "DELETE" if name.is_empty() => :delete
    "SET" => :set(parse_name(name, "a field"), parse_value(value))
    "APPEND" => :append(parse_name(name, "a list"), parse_value(value))
    "REMOVE" => :remove(parse_name(name, "a list"), parse_value(value))
    else => fail bad("expected ADD or DELETE record, or SET, APPEND or REMOVE record name value")
  }

  (parse_name(record, "a record"), change)
}

const blanks = ascii_set(" \t")

// Returns the first word and the rest, with no spaces around either.
fn first_word(text: Str) -> (Str, Str) {
  trimmed = text.trim()
  end = trimmed.find_in(blanks) else trimmed.size
  (trimmed[..end], trimmed[end..].trim_start())
}

fn parse_value(text: Str) -> Value {
  if text.is_empty() {
    fail bad(`the value is missing (an empty one is written "")`)
  }

  if text.strip_prefix("@") is some(target) { return :reference(parse_name(target, "a reference")) }
  if not text.starts_with(`"`) { return :text(text) }
  :text(json.decode_strict<Text>(text) catch _ { fail bad("a quoted value isn't one JSON string") })
}

// ## Writing

// Returns the value as one word or one JSON string.
pub fn Value.spelling(self) -> Text {
  match self {
    :reference(record) => "@{record}"
    :text(text) => if names.is_name(text.trim_prefix("-")) { text } else { json.quote(text) }
  }
}

// Returns the change as it's uploaded, but without the record's name.
pub fn Change.spelling(self) -> Text {
  match self {
    :add => "ADD"
    :delete => "DELETE"
    :set(field, value) => "SET {field} {value.spelling()}"
    :append(list, item) => "APPEND {list} {item.spelling()}"
    :remove(list, item) => "REMOVE {list} {item.spelling()}"
  }
}
