// Works out the address that each record wants, and asks the address book for it.
import error
import ./pattern { Pattern, Placeholder }
import ./slug
import ./state { Record, State }

// Percent-encoding can triple this, and the result still has to fit in a request.
const max_address_bytes = 2_000

// Makes one record live at the address that its pattern gives. Its parent has to be live.
pub fn place(edit state: State, id: Str) {
  require state.book.standings.get(id) is not some(:merged(_))

  record = state.record(id)
  place_by(edit state, id, record, pattern_of(state, record.content_type))
}

// Gives each of these records, and every live one below it, the address that its pattern now gives.
// None of them may be below another.
//
// It goes down from the departments a level at a time, so a record chooses before any that's lower,
// and after the parent that its address may be built on. Each of `tops` joins in at its own depth.
// Within a level, records that clashed before are placed in the order of their numbers, so that
// they don't trade places when they all move together. Otherwise the oldest goes first.
pub fn refresh(edit state: State, tops: [Text]) {
  claim state.book.has_only_moved((old state).book)
  claim if (old state).book.is_sound() { state.book.is_sound() }

  var tops_by_depth = tops.group_by(id => depth_of(state, id))
  var level = List<Text>(), depth = 0, patterns = Map<Text, Pattern>()
  while not level.is_empty() or not tops_by_depth.is_empty() {
    invariant state.book.has_only_moved((old state).book)
    invariant if (old state).book.is_sound() { state.book.is_sound() }

    if tops_by_depth.swap_remove(depth) is some(joining) { level.append(joining) }
    var queue = level.filter_map(id => some(((try state.book.holding(id)).number, copy id)))
    queue.sort()
    level.clear()
    for (_, id) in queue {
      record = state.record(id)
      its_pattern =
        patterns.get_or_insert_by(record.content_type, () => pattern_of(state, record.content_type))
      place_by(edit state, id, record, its_pattern)
      level.append(state.children(id))
    }

    depth += 1
  }
}

// The number of records above this one.
fn depth_of(state: State, id: Str) -> Int {
  var at: Text = id, depth = 0
  while state.record(at).parent is some(parent) {
    at = parent
    depth += 1
  }

  depth
}

fn place_by(edit state: State, id: Str, record: Record, its_pattern: Pattern) {
  base = base_address(state, record, its_pattern.base)
  slugs = its_pattern.placeholders.map(placeholder => slug_for(state, id, record, placeholder))
  wanted = its_pattern.render(base, slugs)
  if wanted.size > max_address_bytes {
    too_long = error.conflict(
      "would have an address of over {max_address_bytes} bytes",
      code: "address_too_long",
    )
    fail error.with_field(too_long, "records/{id}")
  }

  state.book.place(id, wanted)
}

fn pattern_of(state: State, type_id: Str) -> Pattern {
  pattern.parse(state.content_type(type_id).pattern) catch _ { panic("a saved pattern parses") }
}

fn base_address(state: State, record: Record, base: pattern.Base) -> Text {
  id = match base {
    :root => return ""
    :parent => record.parent else panic("a department's pattern starts at the root")
    :department => record.department
  }

  state.book.address_of(id) else panic("the records above a live one are live")
}

fn slug_for(state: State, id: Str, record: Record, placeholder: Placeholder) -> Text {
  source = match placeholder.source {
    :department => record.department
    :ancestor(steps) => ancestor(state, id, steps) else return ""
  }

  found = state.values.read(source, values => slug.shortened(values.get(placeholder.field) else ""))
  found else panic("each record has values")
}

fn ancestor(state: State, id: Str, steps: Int) -> Text? {
  var at: Text = id
  for _ in 0..steps { at = try state.record(at).parent }
  at
}
