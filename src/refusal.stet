// Why a call wasn't carried out.
import ./names { Name }

pub type Code =
  | bad  // The request is malformed.

// The client gets `ERR`, the code and the message.
pub data Refusal { code: Code, message: Text }

pub fn bad(message: Str) -> Refusal { Refusal { code: :bad, message } }

// `role` says what the name is for, as in "a mod".
pub fn parse_name(word: Str, role: Str) -> Name {
  Name.of(word) else fail bad(
    "{role} needs a name of 1 to 128 letters, digits and _-.:/ that doesn't begin with -"
  )
}
