// What can be done to a department that can't be done to other records.
import error
import ./derive
import ./records
import ./refusals { not_live }
import ./state { department_type, FieldValue, Record, State, Values }
import ./tree { Id }
import ./wishes

pub fn add(edit state: State, id: Str, take values: Values) {
  claim if succeeds and (old state).is_valid() { state.is_valid() }
  claim if succeeds { state.book.has_live(id) }
  claim state.book.standings.differs_only_at((old state).book.standings, id)

  records.check_values(state.content_type(department_type), values)
  record = Record { content_type: department_type, parent: none, department: id }
  records.insert(edit state, id, record, values)
}

// `name` is a new one for the department that remains.
pub data Merger { from: Text, into: Text, name: FieldValue? }

// Gives `into` the addresses, records, types and staff of `from`.
pub fn merge(edit state: State, merger: Merger) {
  claim if succeeds and (old state).is_valid() { state.is_valid() }
  claim if succeeds and (old state).book.is_sound() { state.book.is_sound() }
  claim if succeeds {
    state.book.standings.row(merger.from) == :merged(merger.into) and every address: Text {
      if (old state).book.owners.row(address) is some(owner) {
        state.book.owners.row(address) == if owner == merger.from { merger.into } else { owner }
      }
    }
  }

  // They were two open departments, and no other record is removed, merged or brought back.
  claim if succeeds {
    merger.from != merger.into
      and is_open(old state, merger.from)
      and is_open(old state, merger.into)
  }

  claim if succeeds {
    every id: Id {
      id == merger.from or state.book.has_same_fate((old state).book, id)
    }
  }

  claim if succeeds { tree.keeps_kinds((old state).records, state.records) }

  Merger { from, into, name } = merger
  check_open(state, from)
  check_open(state, into)
  if from == into {
    fail error.conflict("a department can't merge with itself", code: "cycle")
  }

  // The addresses go first, so that `into` can take the name of `from` along with its address.
  state.book.merge(from, into)
  hand_over_types(edit state, from, into)
  hand_over_staff(edit state, from, into)

  // If a new name moves the records of both, those that `into` already had choose first.
  if name is some(new_name) {
    _ = state.values.update(into, values => values["name"] = new_name)
  }

  prove if (old state).is_valid() { wishes.is_ready_to_move(state, from, [into]) } by {
    wishes.merge_is_covered(old state, state, from, into)
  }

  derive.refresh(edit state, [into])

  newcomers = state.children(from)
  spec unmoved = state
  spec was = unmoved.records
  for done, id in newcomers {
    invariant tree.keeps_kinds(was, state.records)
    invariant if tree.is_forest(was) {
      tree.is_forest(state.records) and every other: Id {
        (state.records.row(other) is none) == (was.row(other) is none)
          and state.records.row(other)?.content_type == was.row(other)?.content_type
          and (tree.department_of(was, other) == from or state.records.row(other) == was.row(other))
          and tree.parent_of(state.records, other)
            == (if newcomers[..done].has(other) { into } else { tree.parent_of(was, other) })
      }
    }

    proof tree.step_up(state.records, into, id)
    proof tree.step_up(state.records, id, id)
    prove every other: Id {
      if tree.is_forest(state.records) and tree.is_within(state.records, other, id) {
        tree.department_of(state.records, other) == tree.department_of(state.records, id)
      }
    } by {
      tree.shares_department(state.records, other, id)
    }

    records.put_under(edit state, id, into)
  }

  prove if (old state).is_valid() { wishes.all_will_follow(state, newcomers) } by {
    wishes.newcomers_are_covered(unmoved, state, from, newcomers)
  }

  derive.refresh(edit state, newcomers)
}

fn hand_over_types(edit state: State, from: Str, into: Str) {
  claim every id: Id {
    state.types.row(id)?.pattern == (old state).types.row(id)?.pattern
  }

  for (name, content_type) in state.types.all().to_list() {
    if content_type.department == from {
      _ = state.types.update(name, row => row.department = into)
    }
  }
}

// Someone who is in both keeps their higher role.
fn hand_over_staff(edit state: State, from: Str, into: Str) {
  for ((_, member), role) in state.seats.all().under(from).to_list() {
    state.seats.remove((from, member))
    if state.seats.get((into, member)) != :webmaster { state.seats.put((into, member), role) }
  }
}

spec fn is_open(state: State, id: Id) -> Bool {
  state.records.row(id) is some(record) and record.parent is none and state.book.has_live(id)
}

// Fails unless `id`, which came from a caller, is a department that's still open.
pub fn check_open(state: State, id: Str) {
  check_department(state, id)
  records.check_live(state, id)
}

// Like `check_open`, but the department may be closed.
pub fn check_unmerged(state: State, id: Str) {
  check_department(state, id)
  if state.book.is_merged(id) { fail not_live() }
}

fn check_department(state: State, id: Str) {
  if error.found(state.records.get(id)).parent is not none { fail error.not_found() }
}
