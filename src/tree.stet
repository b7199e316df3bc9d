// What it means for records to form trees under their departments, and what follows from that.
// Everything here is for proofs, and none of it runs.
import server/store
import ./addresses { Book }
import ./state { Record, RecordIndexes }

pub type Records = store.Table<Text, Record, store.InMemory, RecordIndexes>

// Any text that code can hold. A proof's own texts have no limit, and so aren't all keys.
pub type Id = Text where it.size <= Size.max_items()

pub spec fn parent_of(records: Records, id: Id) -> Id? { records.row(id)?.parent }

pub spec fn department_of(records: Records, id: Id) -> Id? { records.row(id)?.department }

// The record that's this many steps above `id`.
pub spec fn above(records: Records, id: Id, steps: Int) -> Id? {
  if steps <= 0 { return id }
  parent_of(records, try above(records, id, steps - 1))
}

// Unlike an Int in an `any`, this has no limit.
spec data Steps { count: Int }

// `id` is `top`, or is below it.
pub spec fn is_within(records: Records, id: Id, top: Id) -> Bool {
  opaque
  any steps: Steps { above(records, id, steps.count) == top }
}

pub spec fn is_below(records: Records, id: Id, top: Id) -> Bool {
  parent_of(records, id) is some(parent) and is_within(records, parent, top)
}

pub spec fn is_within_any(records: Records, id: Id, tops: [Id]) -> Bool {
  any top in tops { is_within(records, id, top) }
}

// Each record is in its parent's department, and going up from it leads there.
pub spec fn is_forest(records: Records) -> Bool {
  every id: Text {
    if records.row(id) is some(record) {
      is_within(records, id, record.department)
        and records.row(record.department) is some(root)
        and root.parent is none
        and match record.parent {
          some(parent) => department_of(records, parent) == record.department
          none => record.department == id
        }
    }
  }
}

// Whatever is live in the book is a record, and its parent is live.
pub spec fn has_live_parents(records: Records, book: Book) -> Bool {
  every id: Text {
    if book.has_live(id) {
      records.row(id) is some(record)
        and (if record.parent is some(parent) { book.has_live(parent) })
    }
  }
}

// They have the same records, each of the same type, and the same ones are departments.
pub spec fn keeps_kinds(was: Records, now: Records) -> Bool {
  every id: Id {
    now.row(id)?.content_type == was.row(id)?.content_type
      and (parent_of(now, id) is none) == (parent_of(was, id) is none)
  }
}

pub proof fn is_within_above(records: Records, id: Id, steps: Int) {
  claim if above(records, id, steps) is some(top) { is_within(records, id, top) }
}

proof fn steps_add_up(records: Records, id: Id, first: Int, more: Int) {
  require first >= 0, more >= 0
  claim above(records, id, first + more)
    == if above(records, id, first) is some(at) { above(records, at, more) } else { none }

  if more > 0 { steps_add_up(records, id, first, more - 1) }
}

pub proof fn is_within_both(records: Records, id: Id, middle: Id, top: Id) {
  require is_within(records, id, middle), is_within(records, middle, top)
  claim is_within(records, id, top)

  prove every a: Steps {
    every b: Steps {
      if above(records, id, a.count) == middle and above(records, middle, b.count) == top {
        is_within(records, id, top)
      }
    }
  } by {
    steps_add_up(records, id, max(a.count, 0), max(b.count, 0))
  }
}

// To be within a record is to be it, or to have a parent that's within it.
pub proof fn step_up(records: Records, id: Id, top: Id) {
  claim is_within(records, id, top) == (id == top or is_below(records, id, top))

  is_within_above(records, id, 1)
  if parent_of(records, id) is some(parent) and is_within(records, parent, top) {
    is_within_both(records, id, parent, top)
  }

  prove every steps: Steps {
    if steps.count > 0 and above(records, id, steps.count) == top {
      parent_of(records, id) is some(parent) and is_within(records, parent, top)
    }
  } by {
    steps_add_up(records, id, 1, steps.count - 1)
  }
}

// To be below a record is to be within one of its children.
pub proof fn step_down(records: Records, id: Id, top: Id) {
  require is_within(records, id, top), id != top
  claim any child: Text {
    parent_of(records, child) == top and is_within(records, id, child)
  }
}

pub proof fn shares_department(records: Records, id: Id, top: Id) {
  require is_forest(records), is_within(records, id, top)
  claim department_of(records, id) == department_of(records, top)

  prove every steps: Steps {
    if above(records, id, steps.count) is some(at) {
      department_of(records, at) == department_of(records, id)
    }
  } by {
    department_above(records, id, steps.count)
  }
}

proof fn department_above(records: Records, id: Id, steps: Int) {
  require is_forest(records)
  claim if above(records, id, steps) is some(at) {
    department_of(records, at) == department_of(records, id)
  }

  if steps > 0 { department_above(records, id, steps - 1) }
}

pub proof fn is_live_above(records: Records, book: Book, id: Id, top: Id) {
  require has_live_parents(records, book), book.has_live(id), is_within(records, id, top)
  claim book.has_live(top)

  prove every steps: Steps {
    if above(records, id, steps.count) is some(at) { book.has_live(at) }
  }
}

pub proof fn is_not_its_own_parent(records: Records, id: Id) {
  require is_forest(records)
  claim parent_of(records, id) != id

  prove every steps: Steps {
    if parent_of(records, id) == id { above(records, id, steps.count) == id }
  }
}

// An edit that leaves alone a record and all that's above it, leaves it where it was.
pub proof fn stays_put(was: Records, now: Records, id: Id) {
  require every at: Text {
    if is_within(was, id, at) { parent_of(now, at) == parent_of(was, at) }
  }

  claim every top: Text { is_within(now, id, top) == is_within(was, id, top) }
}

pub proof fn same_above(was: Records, now: Records, id: Id, steps: Int) {
  require every at: Text {
    if is_within(was, id, at) { parent_of(now, at) == parent_of(was, at) }
  }

  claim above(now, id, steps) == above(was, id, steps)

  if steps > 0 { same_above(was, now, id, steps - 1) }
}

// Records that get new parents take all that's below them along.
pub proof fn goes_along(was: Records, now: Records, id: Id, moved: [Id]) {
  require every at: Text { moved.has(at) or parent_of(now, at) == parent_of(was, at) }
  claim is_within_any(now, id, moved) == is_within_any(was, id, moved)

  if not is_within_any(was, id, moved) { stays_put(was, now, id) }
  if not is_within_any(now, id, moved) { stays_put(now, was, id) }
}

// `now` is `was` with one more record, in its parent's department or as a department.
pub spec fn is_addition(was: Records, now: Records, id: Id) -> Bool {
  was.row(id) is none
    and now.differs_only_at(was, id)
    and now.row(id) is some(record)
    and match record.parent {
      some(parent) => department_of(was, parent) == record.department
      none => record.department == id
    }
}

pub proof fn adding_keeps_forest(was: Records, now: Records, id: Id) {
  require is_forest(was), is_addition(was, now, id)
  claim is_forest(now)

  prove every other: Id {
    if was.row(other) is some(record) { is_within(now, other, record.department) }
  } by {
    prove every at: Id {
      if is_within(was, other, at) { at != id }
    } by {
      shares_department(was, other, at)
    }

    stays_put(was, now, other)
  }

  if now.row(id) is some(record) { step_up(now, id, record.department) }
}

// `now` is `was` with `id` under `parent`, and with all that's within it in that one's department.
pub spec fn is_move(was: Records, now: Records, id: Id, parent: Id) -> Bool {
  every other: Id {
    if was.row(other) is some(a) and is_within(was, other, id) {
      now.row(other) is some(b)
        and b.content_type == a.content_type
        and b.parent == (if other == id { parent } else { a.parent })
        and b.department == department_of(was, parent)
    } else {
      now.row(other) == was.row(other)
    }
  }
}

pub proof fn moving_keeps_forest(was: Records, now: Records, id: Id, parent: Id) {
  require is_forest(was), is_move(was, now, id, parent)
  require parent_of(was, id) is not none,
    was.row(parent) is not none,
    not is_within(was, parent, id)
  claim is_forest(now)

  step_up(was, id, id)
  prove every other: Id {
    other == id or parent_of(now, other) == parent_of(was, other)
  }

  prove every other: Id {
    is_within(was, other, id)
      == (other == id or (parent_of(was, other) is some(up) and is_within(was, up, id)))
  } by {
    step_up(was, other, id)
  }

  prove every other: Id {
    if now.row(other) is some(record) { is_within(now, other, record.department) }
  } by {
    if is_within(was, other, id) and department_of(was, parent) is some(department) {
      goes_along(was, now, other, [id])
      stays_put(was, now, parent)
      step_up(now, id, department)
      is_within_both(now, other, id, department)
    } else {
      stays_put(was, now, other)
    }
  }
}
