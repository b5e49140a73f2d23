// Why a call wasn't carried out.
import ./names { Name }

pub type Code =
  | bad          // The request is malformed.
  | unknown      // It names a mod or a rule that isn't in the pack, or a call that isn't running.
  | cycle        // A mod would outrank itself.
  | canceled     // The client canceled it.
  | stale        // The pack has changed since the revision that it names.
  | limit        // It's over a limit on size.
  | busy         // Others are using what it needs, so try again.
  | unsaved      // The disk or the memory is full or has failed, and nothing was changed.
  | unconfirmed  // The disk failed partway, so the write may or may not have been saved.

// The client gets `ERR`, the code and the message.
pub data Refusal { code: Code, message: Text }

pub fn bad(message: Str) -> Refusal { Refusal { code: :bad, message } }

// `role` says what the name is for, as in "a mod".
pub fn parse_name(word: Str, role: Str) -> Name {
  Name.of(word) else fail bad(
    "{role} needs a name of 1 to 128 letters, digits and _-.:/ that doesn't begin with -"
  )
}
