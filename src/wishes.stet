// What it means for a record's address to follow its pattern, and which edits leave that true.
// Everything here is for proofs. derive.stet has the code, and shares with it only how a pattern is
// parsed and filled in, and how a value becomes a slug.
import ./pattern { Pattern, Placeholder }
import ./slug
import ./state { State }
import ./tree { Id }

// The record is live, at the first choice that isn't another's for the address that its pattern now
// gives.
pub spec fn follows_pattern(state: State, id: Id) -> Bool {
  opaque
  wanted(state, id) is some(address) and state.book.has_first_choice(id, address)
}

pub spec fn wanted(state: State, id: Id) -> Text? {
  its_pattern = try pattern_of(state, (try state.records.row(id)).content_type)
  known_address(
    its_pattern,
    try base_of(state, id, its_pattern.base),
    slugs_of(state, id, its_pattern),
  )
}

pub spec fn pattern_of(state: State, type_id: Id) -> Pattern? {
  pattern.try_parse((try state.types.row(type_id)).pattern)
}

pub spec fn base_of(state: State, id: Id, base: pattern.Base) -> Id? {
  holder = try match base {
    :root => return ""
    :parent => tree.parent_of(state.records, id)
    :department => tree.department_of(state.records, id)
  }

  if state.book.standings.row(holder) is some(:live(holding)) { holding.address } else { none }
}

pub spec fn slugs_of(state: State, id: Id, its_pattern: Pattern) -> [Text] {
  its_pattern.placeholders.map(placeholder => slug_of(state, id, placeholder))
}

pub spec fn slug_of(state: State, id: Id, placeholder: Placeholder) -> Text {
  source = match placeholder.source {
    :department => tree.department_of(state.records, id)
    :ancestor(steps) => tree.above(state.records, id, steps)
  }

  holder = source else return ""
  values = state.values.row(holder) else return ""
  known_slug(values.get(placeholder.field) else "") else ""
}

// A proof can call these two without showing that they return, since it takes them to be none if
// not.
fn known_slug(value: Str) -> Text? { slug.shortened(value) }

fn known_address(its_pattern: Pattern, base: Str, slugs: [Text]) -> Text? {
  its_pattern.render(base, slugs)
}

// Nothing that this record's address depends on differs between the two states.
pub spec fn is_unaffected(was: State, now: State, id: Id) -> Bool {
  was.records.row(id) is some(record)
    and now.types.row(record.content_type)?.pattern == was.types.row(record.content_type)?.pattern
    and (every at: Id {
      if tree.is_within(was.records, id, at) {
        now.records.row(at) == was.records.row(at)
          and identical(now.values.row(at), was.values.row(at))
          and now.book.standings.row(at) == was.book.standings.row(at)
      }
    })
    and every address: Text {
      if was.book.owners.row(address) is some(owner) and owner != id {
        now.book.owners.row(address) is some(heir) and heir != id
      }
    }
}

pub proof fn keeps_following(was: State, now: State, id: Id) {
  require tree.is_forest(was.records), is_unaffected(was, now, id), follows_pattern(was, id)
  claim follows_pattern(now, id)

  tree.is_within_above(was.records, id, 0)
  tree.is_within_above(was.records, id, 1)
  prove every placeholder: Placeholder {
    slug_of(now, id, placeholder) == slug_of(was, id, placeholder)
  } by {
    if placeholder.source is :ancestor(steps) {
      tree.same_above(was.records, now.records, id, steps)
      tree.is_within_above(was.records, id, steps)
    }
  }

  if was.records.row(id) is some(record)
      and pattern_of(was, record.content_type) is some(its_pattern) {
    prove slugs_of(now, id, its_pattern) == slugs_of(was, id, its_pattern)
    prove base_of(now, id, its_pattern.base) == base_of(was, id, its_pattern.base)
  }

  prove wanted(now, id) == wanted(was, id)
}

// The record and all that's above it are live.
pub spec fn is_attached(state: State, id: Id) -> Bool {
  every at: Id {
    if tree.is_within(state.records, id, at) { state.book.has_live(at) }
  }
}

// The record follows its pattern, or will once these and those below them have been placed.
pub spec fn will_follow(state: State, id: Id, pending: [Id]) -> Bool {
  follows_pattern(state, id) or tree.is_within_any(state.records, id, pending)
}
