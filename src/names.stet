// The names of mods, records, fields, lists and calls.

pub const max_name_size = 128

// A name has no space or comma, and can't be mistaken for `*`, `-` or a reference.
pub type Name = Text where is_name(it)

pub fn is_name(text: Str) -> Bool {
  1 <= text.size <= max_name_size
    and text[0] != '-'
    and text.bytes.all(
      byte => byte.is_letter() or byte.is_digit() or byte is '_' | '-' | '.' | ':' | '/'
    )
}

expect is_name("Skyrim.esm:00012EB7") and is_name("weapons/iron_sword-2")
expect is_name("a".repeat(128)) and not is_name("a".repeat(129))
expect not is_name(each("", "-", "*", "a b", "a,b", "@a", "épée"))
