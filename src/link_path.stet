// Reads a path from a table of old links, as the server would read it from a visitor.
import ./slug

// Returns the path as an address would spell it, or none if no address can be written that way. Its
// size is left to the caller.
pub fn parse(written: Str) -> Text? {
  if not written.starts_with("/") or written == "/" or written.contains("//") { return none }
  if written.has('?') or written.has('#') { return none }
  path = slug.normal_path(try decode(written))
  if path.starts_with("/_") { none } else { path }
}

const part_ends = ascii_set("/\\;")

// Returns none if a visitor would get 400, though it lets a plain space through. The server library
// doesn't offer its own test, so scenes/imports.tests compares the two.
fn decode(written: Str) -> Text? {
  (folders, _) = written.cut_last('/')
  if folders.has(';') or written.has('\\') or written.lower_ascii().contains("%2f") { return none }
  path = try written.percent_decode()
  has_control = path.bytes.any(c => c < ' ' or c == 0x7f)
  has_dots = path.split_in(part_ends).any(part => part is "." | "..")
  if has_control or has_dots { none } else { path }
}
