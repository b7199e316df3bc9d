import error
import ./campus
import ./scenes/helpers { link }
import ./state { admin_role }

const root = Actor { id: "root", role: admin_role }
const wendy = Actor { id: "wendy", role: 0 }

// Physics has the pages "optics" and "staff". Wendy is its webmaster, and an editor in Art.
fn staffed() -> State {
  var state = campus.new()
  for id in ["optics", "staff"] { campus.add(edit state, "page", "physics", id) }
  state.seats.put(("physics", "wendy"), :webmaster)
  state.seats.put(("art", "wendy"), :editor)
  state
}

// Each case is a row's `from` and `to`, and the status that it should get.
fn expect_statuses(state: State, by: Actor, cases: [(Str, Str, Status)]) {
  listed = preview(state, by, cases.map(((from, to, _)) => link(from, to)))
  expect listed.links.map(outcome => outcome.status) == cases.map(((_, _, status)) => status)
}

test "a chain follows the first row with a path, even one that leads nowhere" {
  expect_statuses(staffed(), root, [
    ("/a", "/B/", :no_target),
    ("/b", each("/nowhere", "/a", "/b", "physics", "/physics?", "/physics//", "/"), :no_target),
    ("/b", "/physics", :new),
    ("/c", "/b", :no_target),
  ])
}

test "a malformed row is never followed, but one that isn't allowed is" {
  long = "/{"a".repeat(2_000)}"
  expect_statuses(staffed(), wendy, [
    (long, "/physics", :malformed),
    ("/physics/a", long, :no_target),
    ("/b;/", "/art", :malformed),
    ("/b;", "/physics", :not_allowed),
    ("/physics/b", "/b;", :new),
  ])
}

test "an address leads to its own record, whatever a row says of it" {
  rows = [link("/physics/staff", "/physics/optics"), link("/a", "/physics/staff")]
  expect preview(staffed(), root, rows).links.map(outcome => outcome.record) == ["optics", "staff"]
}

test "only a new row holds its path against later ones, and an owner counts before a role" {
  expect_statuses(staffed(), wendy, [
    ("/physics/a", "/art", :not_allowed),
    ("/physics/a", "/physics", :new),
    ("/physics/a", "/art", :taken),
    ("/art", "/art", :known),
    ("/art", "/physics", :taken),
  ])
}

test "a path that leads to another record by an index name is taken" {
  var state = staffed()
  campus.set_field(edit state, "staff", "title", "people")
  if each(false, true) { campus.remove(edit state, "staff") }
  expect_statuses(state, wendy, [
    ("/Physics/INDEX%2Ehtml/", "/physics/optics", :taken),
    ("/physics/people/index.htm", "/physics/optics", :taken),
    ("/physics/staff/index.php", "/physics/optics", :taken),
    ("/physics/staff/index.php", "/physics/people", :new),
    ("/physics/index.html/index.html", "/physics/optics", :new),
    ("/art/index.html", "/physics/optics", :not_allowed),
  ])
}

test "one list may give a free path to one record, and its index name to another" {
  (first, second) = each(("/old", "/old/index.html"), ("/old/index.html", "/old"))
  expect_statuses(staffed(), root, [(first, "/physics", :new), (second, "/art", :new)])
}

test "the limit on size is for `from` as it's kept, and not for `to`" {
  var state = staffed()
  longest = "/{"a".repeat(1_999)}"
  for id in ["optics", "staff"] { state.book.place(id, longest) }
  expect_statuses(state, root, [
    ("/{"%62".repeat(1_999)}/", "{longest}-2", :new),
    ("/{"é".repeat(1_000)}", longest, :malformed),
    ("/{"İ".repeat(700)}", longest, :malformed),  // two bytes, which become three in lower case
  ])
}

test "a department's old addresses are its paths, but its pages' aren't" {
  var state = staffed()
  campus.define(edit state, "event", `/{title}`)
  campus.add(edit state, "event", "physics", "fair")
  campus.move(edit state, "staff", "art")
  campus.set_field(edit state, "physics", "name", "science")
  expect_statuses(state, wendy, [
    ("/science/a/b", "/fair", :new),
    ("/physics/a", "/science", :new),
    ("/physics/staff/a", "/fair", :new),
    ("/physics/staff/b", "/physics/staff", :not_allowed),
    ("/fair/a", "/fair", :not_allowed),
    ("/art/a", "/art", :not_allowed),
  ])
}

test "a webmaster of two departments keeps their paths apart, even if one is closed" {
  var state = staffed()
  state.seats.put(("art", "wendy"), :webmaster)
  if each(false, true) { campus.remove(edit state, "art") }
  expect_statuses(state, wendy, [
    ("/art/a", "/physics", :not_allowed),
    ("/physics/a", "/art", :not_allowed),
    ("/art/a", "/art", :new),
  ])
}

test "a token is refused if a row, its record or that record's address isn't as it was listed" {
  var state = staffed()
  rows = [link("/a", "/physics/news"), link("/physics/news", "/physics/optics")]
  token = preview(state, root, rows).token
  expect confirm(
    edit state,
    root,
    [link("/b", "/physics/news"), rows[1]],
    token,
  ) fails error.Error { status: 409, .. }

  (id, title) = each(("optics", "light"), ("staff", "news"))
  campus.set_field(edit state, id, "title", title)
  expect confirm(edit state, root, rows, token) fails error.Error { status: 409, .. }
  expect state.book.resolve("/a") == :unknown
}

// A caller may preview on one build, and confirm on the next.
test "a list's token, and the refusal of another, are the same in every build" {
  var state = staffed()
  rows = [link("/A", "/art"), link("b", "/art")]
  token = preview(state, root, rows).token
  expect token == "312a66299cb22e040342f7106928b0b62a6133174d813d1cd687907dc8598a65"
  expect confirm(edit state, root, rows, "another") fails e
    and e.public_message() == "that isn't this list's current preview"
}
