// What it means for a record's address to follow its pattern, and which edits leave that true.
// Everything here is for proofs. derive.stet has the code, and shares with it only how a pattern is
// parsed and filled in, and how a value becomes a slug.
import ./pattern { Pattern, Placeholder }
import ./slug
import ./state { State }
import ./tree { Id }

// The record is live, at the first choice that isn't another's for the address that its pattern now
// gives.
pub spec fn follows_pattern(state: State, id: Id) -> Bool {
  opaque
  wanted(state, id) is some(address) and state.book.has_first_choice(id, address)
}

pub spec fn all_follow_patterns(state: State) -> Bool {
  opaque
  every id: Id {
    if state.book.has_live(id) { follows_pattern(state, id) }
  }
}

pub spec fn wanted(state: State, id: Id) -> Text? {
  its_pattern = try pattern_of(state, (try state.records.row(id)).content_type)
  known_address(
    its_pattern,
    try base_of(state, id, its_pattern.base),
    slugs_of(state, id, its_pattern),
  )
}

pub spec fn pattern_of(state: State, type_id: Id) -> Pattern? {
  pattern.try_parse((try state.types.row(type_id)).pattern)
}

pub spec fn base_of(state: State, id: Id, base: pattern.Base) -> Id? {
  holder = try match base {
    :root => return ""
    :parent => tree.parent_of(state.records, id)
    :department => tree.department_of(state.records, id)
  }

  if state.book.standings.row(holder) is some(:live(holding)) { holding.address } else { none }
}

pub spec fn slugs_of(state: State, id: Id, its_pattern: Pattern) -> [Text] {
  its_pattern.placeholders.map(placeholder => slug_of(state, id, placeholder))
}

pub spec fn slug_of(state: State, id: Id, placeholder: Placeholder) -> Text {
  source = match placeholder.source {
    :department => tree.department_of(state.records, id)
    :ancestor(steps) => tree.above(state.records, id, steps)
  }

  holder = source else return ""
  values = state.values.row(holder) else return ""
  known_slug(values.get(placeholder.field) else "") else ""
}

// A proof can call these two without showing that they return, since it takes them to be none if
// not.
fn known_slug(value: Str) -> Text? { slug.shortened(value) }

fn known_address(its_pattern: Pattern, base: Str, slugs: [Text]) -> Text? {
  its_pattern.render(base, slugs)
}

// Nothing that this record's address depends on differs between the two states.
pub spec fn is_unaffected(was: State, now: State, id: Id) -> Bool {
  was.records.row(id) is some(record)
    and now.types.row(record.content_type)?.pattern == was.types.row(record.content_type)?.pattern
    and (every at: Id {
      if tree.is_within(was.records, id, at) {
        now.records.row(at) == was.records.row(at)
          and identical(now.values.row(at), was.values.row(at))
          and now.book.standings.row(at) == was.book.standings.row(at)
      }
    })
    and every address: Text {
      if was.book.owners.row(address) is some(owner) and owner != id {
        now.book.owners.row(address) is some(heir) and heir != id
      }
    }
}

pub proof fn keeps_following(was: State, now: State, id: Id) {
  require tree.is_forest(was.records), is_unaffected(was, now, id), follows_pattern(was, id)
  claim follows_pattern(now, id)

  tree.is_within_above(was.records, id, 1)
  prove every placeholder: Placeholder {
    slug_of(now, id, placeholder) == slug_of(was, id, placeholder)
  } by {
    if placeholder.source is :ancestor(steps) {
      tree.same_above(was.records, now.records, id, steps)
    }
  }

  if was.records.row(id) is some(record)
      and pattern_of(was, record.content_type) is some(its_pattern) {
    prove slugs_of(now, id, its_pattern) == slugs_of(was, id, its_pattern)
    prove base_of(now, id, its_pattern.base) == base_of(was, id, its_pattern.base)
  }

  prove wanted(now, id) == wanted(was, id)
}

// Only `tops` and the records below them have been edited, or given a new pattern or others'
// addresses.
pub spec fn differs_only_within(was: State, now: State, tops: [Id]) -> Bool {
  (every id: Id {
    if was.records.row(id) is some(record)
        and was.types.row(record.content_type) is some(its_type)
        and not tree.is_within_any(was.records, id, tops) {
      now.types.row(record.content_type)?.pattern == its_type.pattern
    }
  })
    and (every id: Id {
      if not tree.is_within_any(was.records, id, tops) {
        now.records.row(id) == was.records.row(id)
          and identical(now.values.row(id), was.values.row(id))
          and now.book.standings.row(id) == was.book.standings.row(id)
      }
    })
    and every address: Text {
      if was.book.owners.row(address) is some(owner) {
        now.book.owners.row(address) is some(heir) and (heir == owner or tops.has(heir))
      }
    }
}

pub proof fn others_keep_following(was: State, now: State, tops: [Id]) {
  require tree.is_forest(was.records), differs_only_within(was, now, tops)
  claim every id: Id {
    if follows_pattern(was, id) and not tree.is_within_any(was.records, id, tops) {
      follows_pattern(now, id)
    }
  } by {
    tree.is_within_above(was.records, id, 0)
    prove every at: Id {
      if tree.is_within(was.records, id, at) { not tree.is_within_any(was.records, at, tops) }
    } by {
      prove every top in tops {
        if tree.is_within(was.records, at, top) { tree.is_within(was.records, id, top) }
      } by {
        tree.is_within_both(was.records, id, at, top)
      }
    }

    keeps_following(was, now, id)
  }
}

// Adding, removing or restoring a record with nothing live below it moves no other.
pub proof fn leaf_affects_no_other(was: State, now: State, leaf: Id) {
  require was.is_valid(), identical(now.types, was.types), now.book.keeps_owners_of(was.book)
  require every id: Id {
    id == leaf
      or (now.records.row(id) == was.records.row(id)
        and identical(now.values.row(id), was.values.row(id))
        and now.book.standings.row(id) == was.book.standings.row(id))
  }

  require every id: Id {
    if tree.parent_of(was.records, id) == leaf { not was.book.has_live(id) }
  }

  claim every id: Id {
    if now.book.has_live(id) and id != leaf { follows_pattern(now, id) }
  } by {
    live_records_are_attached(was)
    keeps_following(was, now, id)
  }
}

// The record and all that's above it are live.
pub spec fn is_attached(state: State, id: Id) -> Bool {
  every at: Id {
    if tree.is_within(state.records, id, at) { state.book.has_live(at) }
  }
}

pub proof fn live_records_are_attached(state: State) {
  require tree.has_live_parents(state.records, state.book)
  claim every id: Id {
    if state.book.has_live(id) { is_attached(state, id) }
  } by {
    prove every at: Id {
      if tree.is_within(state.records, id, at) { state.book.has_live(at) }
    } by {
      tree.is_live_above(state.records, state.book, id, at)
    }
  }
}

// The record follows its pattern, or will once these and those below them have been placed.
pub spec fn will_follow(state: State, id: Id, pending: [Id]) -> Bool {
  follows_pattern(state, id) or tree.is_within_any(state.records, id, pending)
}

// Refreshing `tops` will leave every live record following its pattern.
pub spec fn all_will_follow(state: State, tops: [Id]) -> Bool {
  every id: Id {
    if state.book.has_live(id) { is_attached(state, id) and will_follow(state, id, tops) }
  }
}

// It's enough to refresh the records that an edit was confined to.
pub proof fn edit_is_covered(was: State, now: State, tops: [Id]) {
  require was.is_valid(),
    differs_only_within(was, now, tops),
    tree.has_live_parents(now.records, now.book)
  require every id: Id {
    tops.has(id) or tree.parent_of(now.records, id) == tree.parent_of(was.records, id)
  }

  claim all_will_follow(now, tops)

  others_keep_following(was, now, tops)
  live_records_are_attached(now)
  prove every id: Id {
    tree.is_within_any(now.records, id, tops) == tree.is_within_any(was.records, id, tops)
  } by {
    tree.goes_along(was.records, now.records, id, tops)
  }
}

// Halfway through a merge, `from` isn't live and its records have yet to move. Refreshing `tops`
// will leave all the others following their patterns.
pub spec fn is_ready_to_move(state: State, from: Id, tops: [Id]) -> Bool {
  every id: Id {
    if state.book.has_live(id) and tree.department_of(state.records, id) != from {
      is_attached(state, id) and will_follow(state, id, tops)
    }
  }
}

pub proof fn merge_is_covered(was: State, now: State, from: Id, into: Id) {
  require was.is_valid(),
    identical(now.records, was.records),
    tree.department_of(was.records, from) == from
  require every id: Id {
    id == into or identical(now.values.row(id), was.values.row(id))
  }

  require every id: Id { now.types.row(id)?.pattern == was.types.row(id)?.pattern }
  require now.book.standings.differs_only_at(was.book.standings, from)
  require every address: Text {
    if was.book.owners.row(address) is some(owner) {
      now.book.owners.row(address) == if owner == from { into } else { owner }
    }
  }

  claim is_ready_to_move(now, from, [into])

  others_keep_following(was, now, [from, into])
  live_records_are_attached(was)
  prove every id: Id {
    if tree.is_within(was.records, id, from) { tree.department_of(was.records, id) == from }
  } by {
    tree.shares_department(was.records, id, from)
  }
}

pub proof fn newcomers_are_covered(was: State, now: State, from: Id, newcomers: [Id]) {
  require tree.is_forest(was.records),
    tree.has_live_parents(now.records, now.book),
    not was.book.has_live(from)
  require identical(now.book, was.book),
    identical(now.values, was.values),
    identical(now.types, was.types)
  require every id: Id {
    newcomers.has(id) == (tree.parent_of(was.records, id) == from)
  }

  require every id: Id {
    newcomers.has(id) or tree.parent_of(now.records, id) == tree.parent_of(was.records, id)
  }

  require every id: Id {
    if tree.department_of(was.records, id) != from {
      now.records.row(id) == was.records.row(id)
        and (follows_pattern(was, id) or not was.book.has_live(id))
    }
  }

  require tree.department_of(was.records, from) == from
  claim all_will_follow(now, newcomers)

  prove every id: Id {
    if tree.is_within(was.records, id, from) { tree.department_of(was.records, id) == from }
  } by {
    tree.shares_department(was.records, id, from)
  }

  others_keep_following(was, now, [from])
  live_records_are_attached(now)
  prove every id: Id {
    if tree.department_of(was.records, id) == from and id != from {
      tree.is_within_any(now.records, id, newcomers)
    }
  } by {
    tree.step_down(was.records, id, from)
    tree.goes_along(was.records, now.records, id, newcomers)
  }
}
