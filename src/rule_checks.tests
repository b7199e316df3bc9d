// Helpers for the tests that put an edit to `State.rules` directly, with no route to refuse it.
import server/saved_state
import ./campus
import ./state { admin_role, ContentType, State }

pub fn put_type(edit state: State, name: Str, department: Text?, pattern: Str = `{parent}/lab`) {
  state.types.put(name, ContentType {
    name: "lab",
    department,
    fields: [],
    parents: ["department"],
    pattern,
  })
}

// Physics has two pages, two types, a webmaster and an editor, and an annex was merged into it.
// Ann is the webmaster of Art, of Design and of a department that has been closed. Art was once at
// /fine-art.
pub fn staffed() -> State {
  var state = campus.new()
  campus.add(edit state, "page", "physics", "optics")
  campus.add(edit state, "page", "physics", "menu")
  for name in ["design", "closed", "annex"] { campus.add_department(edit state, name, name) }
  state.book.remove("closed", campus.notice)
  state.book.merge("annex", "physics")
  state.book.add_link("art", "/physics/studio")
  for address in ["/fine-art", "/art"] { state.book.place("art", address) }
  put_type(edit state, "lab", "physics")
  put_type(edit state, "event", "physics", "/event")
  state.seats.put(("physics", "wendy"), :webmaster)
  state.seats.put(("physics", "ed"), :editor)
  for department in ["art", "design", "closed"] { state.seats.put((department, "ann"), :webmaster) }
  state
}

// Returns whether the rules let `user` make this edit. "root" is an admin.
pub fn is_allowed(user: Str, make_edit: fn(edit State)) -> Bool {
  before = staffed()
  var after = copy before
  var tx =
    saved_state.fake_tx(user, Moment.epoch(), role: if user == "root" { admin_role } else { 0 })
  make_edit(edit after)
  saved_state.run_rules(before, after, edit tx)
  tx.broken_rule is none
}
