// What may be uploaded. The page asks too, so that a file that's too large is never sent.
import calls

pub const most_bytes = 10_000_000
pub const most_changes = 5  // in one answer

pub fn check(name: Str, size: Int) {
  claim succeeds == (not name.is_blank() and name.char_count() <= 100 and 1 <= size <= 10_000_000)

  if name.is_blank() { fail calls.invalid("A file has no name. Give it one.") }
  if name.char_count() > 100 { fail refusal(name, "has a name of over 100 characters.") }
  if size < 1 { fail refusal(name, "is empty.") }
  if size > most_bytes {
    fail refusal(name, "is over {most_bytes.with_commas()} bytes.")
  }
}

pub fn refusal(name: Str, why: Str) -> calls.CallError { calls.invalid("“{name}” {why}") }
