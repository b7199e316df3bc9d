// The rules that every change has to pass before it's saved. The routes refuse a bad request
// themselves, so these are for the day that one has a bug, and they call none of the routes'
// helpers.
import server/saved_state { Tx }
import ./state { admin_role, department_type, State }

// The rules that bind even an admin.
pub fn guard_data(before: State, after: State, edit tx: Tx) {
  tx.guard_rule(
    "a record is never deleted, and is in the address book",
    keeps_records_in_book(before, after),
  )

  tx.guard_rule("a record always has its values", keeps_values(before, after))

  tx.guard_rule(
    "a department has no parent, and any other record has one",
    roots_are_departments(before, after),
  )

  tx.guard_rule("a content type is never deleted", keeps_types(before, after))

  tx.guard_rule(
    "a live record owns its address, and a merged one has none",
    standings_agree_with_owners(before, after),
  )

  tx.guard_rule(
    "a new address doesn't take an index name from another record",
    diverts_no_index_name(before, after),
  )
}

// The rules for everyone but an admin.
pub fn guard_access(before: State, after: State, edit tx: Tx) {
  if tx.role >= admin_role { return }
  user = tx.user_id

  tx.guard_rule(
    "only a department's webmasters choose its staff",
    changes_only_own_staff(before, after, user),
  )

  tx.guard_rule(
    "only a department's webmasters define its types",
    changes_only_own_types(before, after, user),
  )

  tx.guard_rule(
    "only a department's staff change its records",
    changes_only_own_records(before, after, user),
  )

  tx.guard_rule(
    "only a department's webmasters bring in links, below its own addresses",
    adds_only_own_links(before, after, user),
  )

  tx.guard_rule(
    "only an admin opens, closes or merges a department",
    opens_or_ends_no_department(before, after),
  )

  tx.guard_rule(
    "only an admin moves a department to an address that isn't its own",
    moves_departments_only_to_own_addresses(before, after),
  )
}

fn keeps_records_in_book(before: State, after: State) -> Bool {
  after.records.all_changes(before.records, (id, _, now) => {
    now is not none and after.book.standings.has(id)
  })
}

fn keeps_values(before: State, after: State) -> Bool {
  after.records.all_changes(before.records, (id, _, _) => after.values.has(id))
    and after.values.all_changes(before.values, (_, _, now) => now is not none)
}

fn roots_are_departments(before: State, after: State) -> Bool {
  after.records.all_changes(before.records, (_, _, now) => {
    (now?.parent is none) == (now?.content_type == department_type)
  })
}

fn keeps_types(before: State, after: State) -> Bool {
  after.types.all_changes(before.types, (_, _, now) => now is not none)
}

fn standings_agree_with_owners(before: State, after: State) -> Bool {
  owners = after.book.owners
  after.book.standings.all_changes(before.book.standings, (id, _, now) => match now {
    some(:live(holding)) => owners.get(holding.address) == id
    some(:merged(_)) => owners.count_by(it => it.owner, id) == 0
    some(:removed(_)) => true
    none => false
  })
}

fn diverts_no_index_name(before: State, after: State) -> Bool {
  after.book.owners.all_changes(before.book.owners, (address, was, now) => {
    (folder, name) = address.cut_last('/')
    led_to_folder = was is none
      and name is some("index.html" | "index.htm" | "index.php")
      and before.book.owners.has(folder)

    not led_to_folder or after.book.owners.get(folder) == now
  })
}

// A merge lets addresses change hands, so this decides which records count as related.
pub fn merges_only_departments(before: State, after: State) -> Bool {
  after.book.standings.all_changes(before.book.standings, (id, was, now) => match (was, now) {
    (some(:merged(_)), _) => false
    (_, some(:merged(into))) => {
      is_open_department(before, id)
        and is_open_department(before, into)
        and is_open_department(after, into)
    }
    else => true
  })
}

fn is_open_department(state: State, id: Str) -> Bool {
  state.records.get(id) is some(record)
    and record.parent is none
    and state.book.standings.get(id) is some(:live(_))
}

// A type may keep a pattern that starts with /, whoever set it. The built-in type is added with one
// when the server first starts, for nobody.
pub fn gives_no_root_pattern(before: State, after: State) -> Bool {
  after.types.all_changes(before.types, (id, was, now) => match now {
    some(new) if new.pattern.starts_with("/") => {
      was?.pattern == new.pattern
        or (id == department_type and was is none and new.pattern == `/{name}`)
    }
    else => true
  })
}

// Anyone's own seat may go, as it does when they're removed.
fn changes_only_own_staff(before: State, after: State, user: Str) -> Bool {
  after.seats.all_changes(before.seats, ((department, member), _, now) => {
    before.seats.get((department, user)) == :webmaster or (member == user and now is none)
  })
}

// The built-in type is added when the server first starts, for nobody.
fn changes_only_own_types(before: State, after: State, user: Str) -> Bool {
  after.types.all_changes(before.types, (id, was, now) => {
    is_own = now?.department is some(department)
      and before.seats.get((department, user)) == :webmaster
      and (was is none or was?.department == department)

    is_own or (id == department_type and was is none)
  })
}

fn changes_only_own_records(before: State, after: State, user: Str) -> Bool {
  after.records.all_changes(before.records, (id, _, _) => may_edit(before, after, user, id))
    and after.values.all_changes(before.values, (id, _, _) => may_edit(before, after, user, id))
    and after.book.standings.all_changes(
      before.book.standings,
      (id, _, _) => may_edit(before, after, user, id),
    )
}

// A department's own record needs its webmaster, and one that moves between departments needs a
// seat in both.
fn may_edit(before: State, after: State, user: Str, id: Str) -> Bool {
  now = after.records.get(id) else return false
  was = before.records.get(id) else now
  if now.parent is none { return before.seats.get((id, user)) == :webmaster }
  before.seats.has((was.department, user))
    and (now.department == was.department or before.seats.has((now.department, user)))
}

// A new address that's now current has changed its record's standing, which
// `changes_only_own_records` covers. Any other is a link that's being brought in, since a change
// places a record only once.
fn adds_only_own_links(before: State, after: State, user: Str) -> Bool {
  after.book.owners.all_changes(before.book.owners, (address, was, now) => {
    was is none
      and now is some(id)
      and (is_current(after, id, address) or may_link(before, user, id, address))
  })
}

fn is_current(state: State, id: Str, address: Str) -> Bool {
  state.book.standings.get(id) is some(:live(holding)) and holding.address == address
}

// The last department that the address passes on its way down has to be the record's.
fn may_link(state: State, user: Str, id: Str, address: Str) -> Bool {
  department = state.records.get(id)?.department else return false
  var is_inside = false
  for at, c in address.bytes {
    if c == '/'
        and state.book.owners.get(address[..at]) is some(owner)
        and state.records.get(owner)?.parent is none {
      is_inside = owner == department
    }
  }

  is_inside and state.seats.get((department, user)) == :webmaster
}

fn opens_or_ends_no_department(before: State, after: State) -> Bool {
  after.book.standings.all_changes(before.book.standings, (id, was, now) => {
    (was is some(:live(_)) and now is some(:live(_))) or after.records.get(id)?.parent is not none
  })
}

// A department keeps an address for good, and its staff can then take the paths below it.
fn moves_departments_only_to_own_addresses(before: State, after: State) -> Bool {
  after.book.standings.all_changes(before.book.standings, (id, _, now) => match now {
    some(:live(holding)) if after.records.get(id)?.parent is none => {
      before.book.owners.get(holding.address) == id
    }
    else => true
  })
}
