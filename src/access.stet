// Who may change what. Handlers ask here, and don't test the caller themselves.
import error
import server/http
import server/members
import server/saved_state { Tx }
import ./records
import ./state { admin_role, FieldValue, Role, State }
import ./tree { Id }

// `role` is the one that server/members keeps, and not one in a department.
pub data Actor { id: Text, role: Int }

// Who a change is for, which a handler can't set.
pub fn actor(tx: Tx) -> Actor { Actor { id: tx.user_id, role: tx.role } }

pub fn reader(caller: http.SignedIn<Text>) -> Actor { Actor { id: caller.id, role: caller.role } }

table covers(held: Role?, needed: Role) -> Bool {
  some(:webmaster) | _       => true
  some(:editor)    | :editor => true
  _                | _       => false
}

// Fails unless the actor is an admin, or has at least this role in this department. What
// belongs to no department is only for an admin.
pub fn permit(state: State, by: Actor, department: Str?, needed: Role) {
  claim succeeds
    == (by.role >= admin_role
      or (department is some(id)
        and state.seats.row((id, by.id)) is some(held)
        and (held is :webmaster or needed is :editor)))

  if by.role >= admin_role { return }
  if department is some(id) and covers(state.seats.get((id, by.id)), needed) { return }

  // Its staff have gone with it, and 403 would suggest that they'd been dismissed.
  if department is some(id) and state.book.is_merged(id) {
    fail error.conflict("the department has merged into another", code: "not_live")
  }

  fail error.forbidden("you don't have the role that this needs", code: "not_allowed")
}

pub fn permit_type_change(state: State, by: Actor, id: Str) {
  permit(state, by, error.found(state.types.get(id)).department, :webmaster)
}

// A pattern that starts with / can take any free address, for good. This is asked after the test of
// who may change the type.
pub fn permit_pattern(by: Actor, pattern: Str) {
  claim succeeds == (by.role >= admin_role or not pattern.starts_with("/"))

  if by.role >= admin_role or not pattern.starts_with("/") { return }
  fail error.forbidden(
    `start the pattern with {department}/ or {parent}/, or ask an admin to set one that starts with /`,
    code: "not_allowed",
  )
}

pub fn permit_adding_under(state: State, by: Actor, parent: Str) {
  record = error.check_field("parent", state.records.get(parent), "isn't a record")
  permit(state, by, record.department, :editor)
}

// A department's own record has its name, which only its webmasters change.
pub fn permit_record_change(state: State, by: Actor, id: Str) {
  record = error.found(state.records.get(id))
  permit(state, by, record.department, if record.parent is none { :webmaster } else { :editor })
}

// A department keeps an address for good, and its staff can take the paths below it. So only an
// admin's `changes` may give it a new one. Any other record passes. This is asked after the test of
// who may change the record.
pub fn permit_department_address(
  state: State,
  by: Actor,
  id: Str,
  changes: Map<Text, FieldValue?>,
) {
  if by.role >= admin_role or state.record(id).parent is not none { return }
  if state.book.owners.get(records.address_after(state, id, changes)) == id { return }
  fail error.forbidden(
    "that would move the department to an address that isn't its own, so ask an admin",
    code: "not_allowed",
  )
}

// Only an admin closes a department, or opens it again.
pub fn permit_removing_or_restoring(state: State, by: Actor, id: Str) {
  record = error.found(state.records.get(id))
  permit(state, by, if record.parent is none { none } else { record.department }, :editor)
}

// Fails unless the actor is an admin or some department's webmaster. `may_add_link` then decides
// each row.
pub fn permit_importing(state: State, by: Actor) {
  claim succeeds
    == (by.role >= admin_role or any id: Text { state.seats.row((id, by.id)) == :webmaster })

  roles = state.seats.all_with_key(it => it.member, by.id).values()
  if by.role >= admin_role or roles.has(:webmaster) { return }
  fail error.forbidden("only an admin or a webmaster brings in links", code: "not_allowed")
}

pub fn may_add_link(state: State, by: Actor, path: Str, id: Str) -> Bool {
  claim result == (by.role >= admin_role or is_own_link(state, by.id, path, id))

  if by.role >= admin_role { return true }
  department = state.record(id).department
  state.seats.get((department, by.id)) == :webmaster and department_over(state, path) == department
}

// The member is a webmaster of the record's department, and the path is one of that department's.
pub spec fn is_own_link(state: State, member: Id, path: Id, id: Id) -> Bool {
  state.records.row(id) is some(record)
    and state.seats.row((record.department, member)) == :webmaster
    and is_path_of(state, path, record.department)
}

// The path lies below one of the department's own addresses, and below no longer one of another's.
spec fn is_path_of(state: State, path: Id, department: Id) -> Bool {
  any end in 0..path.size {
    department_at(state, path, end) == department
      and every later in end + 1..path.size { department_at(state, path, later) is none }
  }
}

// The department whose own address is the path up to `end`, if a segment ends there.
spec fn department_at(state: State, path: Id, end: Int) -> Id? {
  if path.get(end) != '/' { return none }
  id = try state.book.owners.row(path[..end])
  if (try state.records.row(id)).parent is none { id } else { none }
}

// Of the departments' own addresses that the path lies below, returns whose the longest is.
fn department_over(state: State, path: Str) -> Text? {
  claim every id: Id { (result == id) == is_path_of(state, path, id) }

  for end in reverse 0..path.size {
    if path[end] == '/'
        and state.book.owners.get(path[..end]) is some(id)
        and state.record(id).parent is none {
      return id
    }
  }

  none
}

// An admin may remove anyone else, so one always remains. This looks the caller up in the change
// itself, since another admin may have removed them after their request began.
pub fn permit_removing_person(tx: Tx, id: Str) -> members.Permission {
  claim succeeds == (is_admin(tx, tx.user_id) and id != tx.user_id)
  claim if succeeds {
    any other: Text { other != id and is_admin(tx, other) }
  }

  is_still_admin = tx.members.get(tx.user_id) is some(caller) and caller.role >= admin_role
  if not is_still_admin or id == tx.user_id { fail error.forbidden(code: "outranked") }
  members.allowed_by_app()  // `as_staff` wouldn't cover another admin
}

spec fn is_admin(tx: Tx, id: Str) -> Bool {
  tx.members.get(id) is some(member) and member.role >= admin_role
}
