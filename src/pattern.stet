// Address patterns, such as `{department}/courses/{code}-{title}` or
// `/news/{parent.title}/{title}`.
import ./slug

// Whose address a pattern's own segments are added to.
pub type Base = root | parent | department

// Whose field a placeholder reads. `ancestor(0)` is the record itself, and `ancestor(1)` its
// parent.
pub type Source = ancestor(Int) | department

pub data Placeholder { source: Source, field: Text }

// `value` has a position in the pattern's `placeholders`.
type Piece = words(Text) | value(Size)

pub type Pattern {
  pub readonly base: Base,
  pub readonly placeholders: List<Placeholder>,
  segments: List<List<Piece>>,
}

pub table Invalid   | message: Literal {
  bad_start         | `must start with /, {parent}/ or {department}/`
  empty_segment     | "can't have two slashes together, or end in one"
  unclosed_brace    | "has a brace that isn't closed"
  bad_words         | "can only have lower-case letters, digits and hyphens outside its braces"
  bad_placeholder   | `has a placeholder that isn't like {title}, {parent.title} or {department.name}`
  misplaced_address | `can only have {parent} or {department} at its start`
}

// These words have a meaning of their own in a placeholder, so no field can be called by one.
pub fn is_reserved(word: Str) -> Bool { word is "parent" | "department" }

pub fn parse(text: Str) -> Pattern {
  // Only an admin may give a pattern that starts with /, so there's no other way to write the root.
  claim if succeeds { (result.base is :root) == text.starts_with("/") }

  (start, rest) = text.cut('/')
  base: Base = match start {
    "" => :root
    `{parent}` => :parent
    `{department}` => :department
    else => fail Invalid.bad_start
  }

  var segments = List<List<Piece>>(), placeholders = List<Placeholder>()
  for segment in (rest else fail Invalid.bad_start).split('/') {
    segments.push(parse_segment(segment, edit placeholders))
  }

  Pattern { base, placeholders, segments }
}

pub fn try_parse(text: Str) -> Pattern? {
  parse(text) catch _ { return none }
}

fn parse_segment(segment: Str, edit placeholders: List<Placeholder>) -> List<Piece> {
  if segment.is_empty() { fail Invalid.empty_segment }
  var pieces = List<Piece>(), rest = segment
  loop {
    (words, opened) = rest.cut('{')
    if not words.split('-').all(word => slug.is_lower_case_word(word)) { fail Invalid.bad_words }
    if not words.is_empty() { pieces.push(:words(words)) }
    (inside, closed) = (opened else return pieces).cut('}')
    rest = closed else fail Invalid.unclosed_brace
    pieces.push(:value(placeholders.size))
    placeholders.push(parse_placeholder(inside))
  }
}

fn parse_placeholder(inside: Str) -> Placeholder {
  steps = inside.split('.').list()
  field = steps.last() else panic("a split has at least one part")
  if is_reserved(field) { fail Invalid.misplaced_address }
  if field.is_empty() { fail Invalid.bad_placeholder }
  route = steps[..steps.size - 1]
  if route is ["department"] { return Placeholder { source: :department, field } }
  if not route.all(step => step == "parent") { fail Invalid.bad_placeholder }
  Placeholder { source: :ancestor(route.size), field }
}

// Returns the address that a record wants. `base_address` is "" for the root, and `slugs` has one
// for each placeholder, which is "" if its field has no value.
//
// A segment that comes out empty is left out. But the last one becomes "untitled", or the record
// would want its parent's address.
pub fn Pattern.render(self, base_address: Str, slugs: [Text]) -> Text {
  require slugs.size == @placeholders.size

  var address: Text = base_address
  for at, pieces in @segments {
    var joined = ""
    for piece in pieces {
      match piece {
        :words(words) => joined.add(words)
        :value(position) => joined.add(slugs[position])
      }
    }

    segment = slug.of(joined)
    if not segment.is_empty() {
      address.add("/{segment}")
    } else if at == @segments.size - 1 {
      address.add("/untitled")
    }
  }

  address
}
