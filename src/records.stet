// What editors do to records. Each of these leaves every live record at the address that its
// pattern gives, or fails, and the store then discards its edits.
import error
import unicode
import ./addresses { Notice }
import ./derive
import ./refusals { invalid, not_live }
import ./state { ContentType, FieldValue, Record, State, Values }
import ./tree { Id }
import ./wishes

pub fn add(edit state: State, id: Str, type_id: Str, parent: Str, take values: Values) {
  claim if succeeds and (old state).is_valid() { state.is_valid() }
  claim if succeeds { state.book.has_live(id) }
  claim state.book.standings.differs_only_at((old state).book.standings, id)

  content_type = error.check_field("type", state.types.get(type_id), "isn't a content type")
  check_parent(state, content_type, parent)
  check_values(content_type, values)
  department = state.record(parent).department
  check_usable(content_type, department)
  insert(edit state, id, Record { content_type: type_id, parent, department }, values)
}

// Saves a new record or department, and gives it its address. The caller has checked that its
// parent and values fit its type.
pub fn insert(edit state: State, id: Str, take record: Record, take values: Values) {
  // A record is in its live parent's department, and a department is its own.
  proved require match record.parent {
    some(parent) => {
      state.book.has_live(parent) and tree.department_of(state.records, parent) == record.department
    }
    none => record.department == id
  }

  claim if succeeds and (old state).is_valid() { state.is_valid() }

  state.records.insert(id, record)
  state.values.insert(id, values)
  prove if (old state).is_valid() { tree.is_forest(state.records) } by {
    tree.adding_keeps_forest((old state).records, state.records, id)
  }

  derive.place(edit state, id)
  prove if (old state).is_valid() { wishes.all_follow_patterns(state) } by {
    wishes.leaf_affects_no_other(old state, state, id)
  }
}

// Sets the fields that `changes` names, clearing those that are none, and moves the record if it's
// given a parent. It does both before deriving anything, so no address in between is used up.
pub fn update(edit state: State, id: Str, changes: Map<Text, FieldValue?>, parent: Text?) {
  claim if succeeds and (old state).is_valid() { state.is_valid() }
  claim state.book.has_only_moved((old state).book)

  set_fields(edit state, id, changes)
  if parent is some(new_parent) {
    if state.record(id).parent is none { fail wrong_parent() }
    check_parent(state, state.content_type(state.record(id).content_type), new_parent)
    if is_within(state, new_parent, id) {
      fail error.conflict("a record can't be moved under itself", code: "cycle")
    }

    put_under(edit state, id, new_parent)
  }

  prove if (old state).is_valid() { wishes.all_will_follow(state, [id]) } by {
    tree.is_within_above((old state).records, id, 0)
    wishes.edit_is_covered(old state, state, [id])
  }

  derive.refresh(edit state, [id])
}

// Returns where `update` would put a record that keeps its parent. It's quick however many records
// are below, since they choose after it.
pub fn address_after(state: State, id: Str, changes: Map<Text, FieldValue?>) -> Text {
  var draft = copy state

  // allow(lost-edit): this is a dry run
  set_fields(edit draft, id, changes)
  derive.place(edit draft, id)
  draft.book.address_of(id) else panic("a record that has been placed is live")
}

fn set_fields(edit state: State, id: Str, changes: Map<Text, FieldValue?>) {
  check_live(state, id)
  content_type = state.content_type(state.record(id).content_type)
  _ = state.values.update(id, values => {
    for name, change in changes {
      check_field(content_type, name)
      if change is some(value) {
        values[name] = value
      } else {
        values.retain((key, _) => key != name)
      }
    }

    check_values(content_type, values)
  })
}

fn is_within(state: State, id: Str, top: Str) -> Bool {
  claim result == tree.is_within(state.records, id, top)

  var at: Text = id
  while at != top {
    // Going up a step doesn't change the answer.
    invariant tree.is_within(state.records, at, top) == tree.is_within(state.records, id, top)

    proof tree.step_up(state.records, at, top)
    at = state.record(at).parent else return false
  }

  true
}

// Gives a record a new parent. It and all that's below it join that parent's department. The
// caller has to refresh their addresses.
pub fn put_under(edit state: State, id: Str, parent: Str) {
  spec was = old state.records
  claim if succeeds
      and tree.is_forest(was)
      and tree.parent_of(was, id) is not none
      and not tree.is_within(was, parent, id) {
    tree.is_move(was, state.records, id, parent) and tree.is_forest(state.records)
  }

  _ = state.records.update(id, record => record.parent = parent)
  spec moved = state.records
  department = state.record(parent).department
  proof tree.step_up(was, id, id)
  if state.record(id).department != department {
    join_department(edit state, id, department)
    prove every other: Id {
      tree.is_within(moved, other, id) == tree.is_within(was, other, id)
    } by {
      tree.goes_along(was, moved, other, [id])
    }
  } else {
    prove every other: Id {
      if tree.is_forest(was) and tree.is_within(was, other, id) {
        tree.department_of(was, other) == department
      }
    } by {
      tree.shares_department(was, other, id)
    }
  }

  prove if tree.is_forest(was)
      and tree.parent_of(was, id) is not none
      and not tree.is_within(was, parent, id) {
    tree.is_forest(state.records)
  } by {
    tree.moving_keeps_forest(was, state.records, id, parent)
  }
}

fn join_department(edit state: State, top: Str, department: Str) {
  spec was = old state.records
  claim if succeeds {
    every id: Id {
      state.records.row(id)
        == if was.row(id) is some(record) and tree.is_within(was, id, top) {
          Record { ..record, department }
        } else {
          was.row(id)
        }
    }
  }

  var pending: List<Text> = [top]
  proof tree.step_up(was, top, top)
  while pending.pop() is some(next) {
    invariant every id in pending { tree.is_within(was, id, top) }
    invariant every id: Id {
      state.records.row(id) == was.row(id)
        or (was.row(id) is some(record)
          and tree.is_within(was, id, top)
          and state.records.row(id) == Record { ..record, department })
    }

    invariant every id: Id {
      if tree.is_within(was, id, top) and state.records.row(id) is some(record) {
        record.department == department or tree.is_within_any(was, id, pending)
      }
    }

    // A removed record mustn't hold the others back. It's checked if it's ever restored.
    if state.book.is_live(next) {
      check_usable(state.content_type(state.record(next).content_type), department)
    }

    _ = state.records.update(next, record => record.department = department)
    children = state.children(next)
    prove every id: Id { children.has(id) == (tree.parent_of(was, id) == next) }
    prove every id in children { tree.is_within(was, id, top) } by { tree.step_up(was, id, top) }
    prove every id: Id {
      if tree.is_within(was, id, next) and id != next { tree.is_within_any(was, id, children) }
    } by {
      tree.step_down(was, id, next)
    }

    pending.append(children)
  }
}

// Removing a record again, with a note, is how that note is corrected.
pub fn remove_or_correct_note(edit state: State, id: Str, note: Text?, now: Moment) {
  spec was = (old state).book.standings.row(id)
  claim if succeeds and (old state).is_valid() { state.is_valid() }
  claim if succeeds {
    state.book.standings.row(id) is some(:removed(notice))
      and notice.note == (note else "")
      and notice.removed_at == if was is some(:removed(first)) { first.removed_at } else { now }
  }

  // A correction needs a removed record and a note, and nothing more.
  claim if was is not some(:live(_)) { succeeds == (was is some(:removed(_)) and note is not none) }

  // Nothing else changes.
  claim state.book.standings.differs_only_at((old state).book.standings, id)
  claim identical(state.book.owners, (old state).book.owners)
  claim identical(state, State { ..old state, book: state.book })

  if state.book.standings.get(id) is some(:removed(notice)) and note is some(corrected) {
    correct_note(edit state, id, notice, corrected)
  } else {
    remove(edit state, id, Notice { removed_at: now, note: note else "" })
  }

  prove if (old state).is_valid() { wishes.all_follow_patterns(state) } by {
    wishes.leaf_affects_no_other(old state, state, id)
  }
}

fn remove(edit state: State, id: Str, take notice: Notice) {
  check_live(state, id)
  if state.children(id).any(child => state.book.is_live(child)) {
    fail error.conflict("move or remove the records under it first", code: "has_children")
  }

  state.book.remove(id, notice)
}

fn correct_note(edit state: State, id: Str, notice: Notice, note: Str) {
  state.book.remove(id, Notice { removed_at: notice.removed_at, note })
}

// The records above it may have been renamed meanwhile, so its address is derived afresh.
pub fn restore(edit state: State, id: Str) {
  claim if succeeds and (old state).is_valid() { state.is_valid() }
  claim if succeeds { state.book.has_live(id) }
  claim state.book.standings.differs_only_at((old state).book.standings, id)

  if state.book.standings.get(id) is not some(:removed(_)) {
    fail error.conflict("the record isn't removed", code: "not_removed")
  }

  record = state.record(id)
  content_type = state.content_type(record.content_type)
  if record.parent is some(parent) { check_parent(state, content_type, parent) }
  check_usable(content_type, record.department)
  derive.place(edit state, id)
  prove if (old state).is_valid() { wishes.all_follow_patterns(state) } by {
    wishes.leaf_affects_no_other(old state, state, id)
  }
}

pub fn check_live(state: State, id: Str) {
  if not state.book.is_live(id) { fail not_live() }
}

fn check_field(content_type: ContentType, name: Str) {
  if not content_type.has_field(name) {
    fail invalid("fields.{name}", "isn't a field of this type")
  }
}

pub fn check_values(content_type: ContentType, values: Values) {
  for name, _ in values { check_field(content_type, name) }
  for field in content_type.fields {
    if field.required and unicode.trim(values.get(field.name) else "").is_empty() {
      fail invalid("fields.{field.name}", "is required")
    }
  }
}

fn check_parent(state: State, content_type: ContentType, parent: Str) {
  if not content_type.parents.any(name => name == state.record(parent).content_type) {
    fail wrong_parent()
  }

  if not state.book.is_live(parent) {
    fail error.conflict("the parent has been removed or merged", code: "parent_not_live")
  }
}

fn wrong_parent() -> error.Error {
  error.conflict("a record of this type can't be under that one", code: "wrong_parent")
}

// Otherwise one department's webmaster could move another's addresses, by changing a pattern.
fn check_usable(content_type: ContentType, department: Str) {
  if not content_type.is_usable_in(department) {
    fail error.conflict("a record's type is another department's", code: "foreign_type")
  }
}
