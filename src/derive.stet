// Works out the address that each record wants, and asks the address book for it.
import error
import ./pattern { Pattern, Placeholder }
import ./slug
import ./state { Record, State }
import ./tree { Id }
import ./wishes

// Percent-encoding can triple this, and the result still has to fit in a request.
const max_address_bytes = 2_000

// Makes one record live at the address that its pattern gives. Its parent has to be live.
// allow(slow-guard): the test looks up one row
pub fn place(edit state: State, id: Str) {
  require state.book.standings.get(id) is not some(:merged(_))
  claim if succeeds and (old state).book.is_sound() and tree.is_forest(state.records) {
    wishes.follows_pattern(state, id)
  }

  record = state.record(id)
  place_by(edit state, id, record, pattern_of(state, record.content_type))
}

// Gives each of these records, and every live one below it, the address that its pattern now gives.
//
// It goes down from the departments a level at a time, so a record chooses before any that's lower,
// and after the parent that its address may be built on. Each of `tops` joins in at its own depth.
// Within a level, records that clashed before are placed in the order of their numbers, so that
// they don't trade places when they all move together. Otherwise the oldest goes first.
pub fn refresh(edit state: State, tops: [Text]) {
  claim state.book.has_only_moved((old state).book)
  claim if (old state).book.is_sound() { state.book.is_sound() }

  // Those within `tops` end up following their patterns, and any other that did still does. The
  // order in which they choose is only tested.
  claim if succeeds and (old state).book.is_sound() and tree.is_forest(state.records) {
    every id: Id {
      if wishes.is_attached(old state, id) and wishes.will_follow(old state, id, tops) {
        wishes.follows_pattern(state, id)
      }
    }
  }

  depths = depths_of(state, tops)
  var tops_by_depth = tops.group_by(id => depths[id])
  var level = List<Text>(), depth = 0, patterns = Map<Text, Pattern>()
  while not level.is_empty() or not tops_by_depth.is_empty() {
    invariant state.book.has_only_moved((old state).book)
    invariant if (old state).book.is_sound() { state.book.is_sound() }
    invariant if (old state).book.is_sound() and tree.is_forest(state.records) {
      every id: Id {
        if wishes.is_attached(old state, id) and wishes.will_follow(old state, id, tops) {
          wishes.will_follow(state, id, level) or any at: Int {
            tops_by_depth.get(at) is some(waiting)
              and tree.is_within_any(state.records, id, waiting)
          }
        }
      }
    }

    // A top that's below another is in the level already.
    if tops_by_depth.swap_remove(depth) is some(joining) { level = Set.of(level + joining).keys() }
    level = place_level(edit state, level, edit patterns)
    depth += 1
  }
}

// Places the live records of one level, and returns their children.
fn place_level(edit state: State, level: [Text], edit patterns: Map<Text, Pattern>) -> List<Text> {
  proved require are_current(state, patterns)
  claim are_current(state, patterns)
  claim state.book.has_only_moved((old state).book)
  claim if (old state).book.is_sound() { state.book.is_sound() }
  claim if succeeds and (old state).book.is_sound() and tree.is_forest(state.records) {
    every id: Id {
      if wishes.is_attached(old state, id) and wishes.will_follow(old state, id, level) {
        wishes.will_follow(state, id, result)
      }
    }
  }

  var queue = level.filter_map(id => some(((try state.book.holding(id)).number, copy id)))
  queue.sort()
  prove every id in level {
    if state.book.has_live(id) {
      any entry in queue { entry.1 == id }
    }
  }

  var below = List<Text>()
  for done, (_, id) in queue {
    invariant are_current(state, patterns)
    invariant if (old state).book.is_sound() { state.book.is_sound() }
    invariant if (old state).book.is_sound() and tree.is_forest(state.records) {
      every other: Id {
        if wishes.is_attached(old state, other) and wishes.will_follow(old state, other, level) {
          wishes.will_follow(state, other, below)
            or any i in done..queue.size { tree.is_within(state.records, other, queue[i].1) }
        }
      }
    }

    record = state.record(id)
    its_pattern =
      patterns.get_or_insert_by(record.content_type, () => pattern_of(state, record.content_type))
    spec earlier = state
    spec earlier_below = below
    place_by(edit state, id, record, its_pattern)
    children = state.children(id)
    prove every other: Id {
      if tree.is_within(state.records, other, id) and other != id {
        tree.is_within_any(state.records, other, children)
      }
    } by {
      tree.step_down(state.records, other, id)
    }

    below.append(children)

    // Whatever placing this record has put out of date is now waiting below it.
    prove every other: Id {
      if (old state).book.is_sound()
          and tree.is_forest(state.records)
          and (wishes.will_follow(earlier, other, earlier_below)
            or tree.is_within(state.records, other, id)) {
        wishes.will_follow(state, other, below)
      }
    }
  }

  below
}

spec fn are_current(state: State, patterns: Map<Text, Pattern>) -> Bool {
  every type_id, its_pattern in patterns { wishes.pattern_of(state, type_id) == its_pattern }
}

// How many records are above each of these and of their ancestors. It goes up past a record only
// once, however many are below it, since nothing limits a tree's depth.
fn depths_of(state: State, ids: [Text]) -> Map<Text, Int> {
  var depths = Map<Text, Int>()
  for id in ids {
    var unmeasured = List<Text>(), next: Text? = id
    while next is some(at) and not depths.has(at) {
      unmeasured.push(at)
      next = state.record(at).parent
    }

    var depth = if next is some(measured) { depths[measured] + 1 } else { 0 }
    while unmeasured.pop() is some(at) {
      depths[at] = depth
      depth += 1
    }
  }

  depths
}

fn place_by(edit state: State, id: Str, record: Record, its_pattern: Pattern) {
  proved require state.records.row(id) == record
    and wishes.pattern_of(state, record.content_type) == its_pattern
  claim state.book.keeps_owners_of((old state).book)
    and state.book.standings.differs_only_at((old state).book.standings, id)
  claim if succeeds { state.book.has_live(id) } else { identical(state, old state) }
  claim if (old state).book.is_sound() { state.book.is_sound() }

  // It follows its pattern, and only the records below it may have stopped following theirs.
  claim if succeeds and (old state).book.is_sound() and tree.is_forest(state.records) {
    wishes.follows_pattern(state, id) and every other: Id {
      if wishes.follows_pattern(old state, other) and not tree.is_within(state.records, other, id) {
        wishes.follows_pattern(state, other)
      }
    }
  }

  base = base_address(state, record, its_pattern.base)
  slugs = its_pattern.placeholders.map(placeholder => slug_for(state, id, record, placeholder))
  wanted = its_pattern.render(base, slugs)
  if wanted.size > max_address_bytes {
    too_long = error.conflict(
      "would have an address of over {max_address_bytes} bytes",
      code: "address_too_long",
    )
    fail error.with_field(too_long, "records/{id}")
  }

  state.book.place(id, wanted)
  prove if tree.is_forest(state.records) { record.parent != id } by {
    tree.is_not_its_own_parent(state.records, id)
  }

  prove every other: Id {
    if tree.is_forest(state.records)
        and wishes.follows_pattern(old state, other)
        and not tree.is_within(state.records, other, id) {
      wishes.follows_pattern(state, other)
    }
  } by {
    wishes.keeps_following(old state, state, other)
  }
}

fn pattern_of(state: State, type_id: Str) -> Pattern {
  claim wishes.pattern_of(state, type_id) == result

  pattern.try_parse(state.content_type(type_id).pattern) else panic("a saved pattern parses")
}

fn base_address(state: State, record: Record, base: pattern.Base) -> Text {
  if base is :root { return "" }
  parent = record.parent else panic("a department's pattern starts at the root")
  id = if base is :parent { parent } else { record.department }
  state.book.address_of(id) else panic("the records above a live one are live")
}

fn slug_for(state: State, id: Str, record: Record, placeholder: Placeholder) -> Text {
  claim if state.records.row(id) == record { result == wishes.slug_of(state, id, placeholder) }

  source = match placeholder.source {
    :department => record.department
    :ancestor(steps) => ancestor(state, id, steps) else return ""
  }

  found = state.values.read(source, values => slug.shortened(values.get(placeholder.field) else ""))
  found else panic("each record has values")
}

fn ancestor(state: State, id: Str, steps: Int) -> Text? {
  claim result == tree.above(state.records, id, steps)

  var at: Text = id
  for done in 0..steps {
    invariant tree.above(state.records, id, done) == at

    at = try state.record(at).parent
  }

  at
}
