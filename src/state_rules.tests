// These tests break each rule on purpose. The routes never do, so nothing else would notice if a
// rule were weakened or removed.
import server/saved_state
import ./campus { titled }
import ./content_types
import ./rule_checks { is_allowed, put_type, staffed }
import ./state { Record }

test "not even an admin deletes a record or a type, or leaves a record out of the book" {
  expect is_allowed("root", state => campus.add_department(edit state, "law", "Law"))
  expect not is_allowed("root", state => state.records.remove("art"))
  expect not is_allowed("root", state => state.types.remove("department"))
  stray = Record { content_type: "department", parent: none, department: "law" }
  expect not is_allowed("root", state => {
    state.records.insert("law", stray)
    state.values.insert("law", Map())
  })
}

test "not even an admin leaves a record without its values" {
  expect not is_allowed("root", state => state.values.remove(each("optics", "closed", "annex")))
  expect not is_allowed("root", state => {
    campus.add_department(edit state, "law", "Law")
    state.values.remove("law")
  })
}

test "not even an admin merges anything but two open departments" {
  expect is_allowed("root", state => state.book.merge("art", "physics"))
  expect not is_allowed("root", state => state.book.merge("optics", each("physics", "menu")))
  expect not is_allowed("root", state => state.book.merge("art", "optics"))
  expect not is_allowed("root", state => state.book.merge("closed", "physics"))
  expect not is_allowed("root", state => {
    state.book.merge("art", "physics")
    state.book.remove("physics", campus.notice)
  })
}

test "a merge can't be undone or sent elsewhere" {
  expect not is_allowed("root", state => state.book.place("annex", "/annex-again"))
  expect not is_allowed("root", state => state.book.remove("annex", campus.notice))
  expect not is_allowed("root", state => state.book.merge("annex", "art"))
}

test "a record can't become a department, stop being one, or change its type" {
  (id, content_type, parent) = each<(Str, Str, Text?)>(
    ("optics", "department", none),
    ("optics", "page", none),
    ("optics", "site", "physics"),
    ("art", "page", "physics"),
    ("art", "department", "physics"),
    ("new", "page", none),
    ("new", "department", "physics"),
  )

  expect not is_allowed("root", state => {
    state.records.put(id, Record { content_type, parent, department: parent else id })
    state.values.put(id, Map())
    state.book.place(id, "/elsewhere")
  })
}

test "only a department's webmasters choose its staff, but anyone can leave" {
  expect is_allowed("wendy", state => state.seats.put(("physics", "ed"), :webmaster))
  expect not is_allowed(
    each("ed", "ann", ""),
    state => state.seats.put(("physics", "ed"), :webmaster),
  )
  expect not is_allowed("ed", state => state.seats.remove(("physics", "wendy")))
  expect is_allowed("ed", state => state.seats.remove(("physics", "ed")))
}

test "a removed member loses their seats, and nobody else does" {
  var state = staffed(), tx = saved_state.fake_tx("ed", Moment.epoch())
  state.remove_member(edit tx, "ed")
  expect state.seats.all().keys()
    == [("art", "ann"), ("closed", "ann"), ("design", "ann"), ("physics", "wendy")]
}

test "only a department's webmasters define its types, and only an admin the shared ones" {
  pattern = `{parent}/x`
  expect is_allowed("wendy", state => put_type(edit state, each("lab", "new"), "physics", pattern))
  expect not is_allowed(each("ed", "ann"), state => put_type(edit state, "lab", "physics", pattern))
  expect not is_allowed("ann", state => put_type(edit state, "lab", "art"))
  expect not is_allowed("wendy", state => put_type(edit state, each("new", "department"), none))
  expect is_allowed("root", state => put_type(edit state, "new", none))
}

test "only an admin gives a type a pattern that starts with a slash" {
  (user, id) = (each("root", "wendy", ""), each("new", "lab", "event"))
  pattern = each("/x", "/physics/x", `/{name}`)
  expect is_allowed(user, state => put_type(edit state, id, "physics", pattern)) == (user == "root")
}

test "a webmaster can extend a type whose pattern starts with a slash, or give it another kind" {
  expect is_allowed("wendy", state => content_types.extend(edit state, "event", ["room"], ["lab"]))
  expect is_allowed("wendy", state => put_type(edit state, "event", "physics", `{parent}/event`))
}

type Edit = add | retitle | readdress

fn make(edit state: State, change: Edit) {
  match change {
    :add => campus.add(edit state, "page", "physics", "new")
    :retitle => state.values.put("optics", titled("light"))
    :readdress => state.book.place("optics", "/light")
  }
}

test "only a department's staff change its records" {
  change = each(Edit.all)
  for user in ["root", "wendy", "ed"] { expect is_allowed(user, state => make(edit state, change)) }
  for user in ["ann", ""] {
    expect not is_allowed(user, state => make(edit state, change))
  }
}

test "neither side alone moves a record between departments" {
  moved = Record { content_type: "page", parent: "art", department: "art" }
  expect not is_allowed(each("ed", "ann"), state => state.records.put("optics", moved))
}

test "an editor can't rename their department" {
  expect is_allowed("wendy", state => state.book.place("physics", "/annex"))
  expect not is_allowed("ed", state => state.book.place("physics", each("/annex", "/science")))
}

test "only an admin moves a department to an address that isn't already its own" {
  user = each("root", "wendy", "ed", "ann", "")
  (id, wanted, webmaster) = each<(Str, Str, Str?)>(
    ("physics", "/annex", "wendy"),
    ("art", "/physics/studio", "ann"),
    ("physics", "/science", none),
    ("physics", "/physics/new", none),
    ("physics", "/physics/optics", none),
    ("art", "/physics", none),
    ("art", "/design", none),
  )

  expect is_allowed(user, state => state.book.place(id, wanted))
    == (user == "root" or user == webmaster)
}

test "an address that a record only passes through counts as a link" {
  user = each("root", "wendy", "ed", "ann", "")
  is_given = is_allowed(user, state => {
    state.book.place("optics", "/art/optics")
    state.book.place("optics", "/physics/optics")
  })

  expect is_given == (user == "root")
}

test "only an admin brings in a link, or a webmaster below their record's department" {
  user = each("root", "wendy", "ed", "ann", "")
  (id, path, webmaster) = each<(Str, Str, Str?)>(
    ("optics", "/physics/menu/old", "wendy"),
    ("physics", "/annex/old", "wendy"),
    ("art", "/physics/studio/old", "ann"),
    ("closed", "/closed/old", "ann"),
    ("optics", "/old", none),
    ("optics", "/physics-old/a", none),
    ("optics", "/physics/studio/old", none),
    ("art", "/physics/old", none),
    ("art", "/design/old", none),
  )

  expect is_allowed(user, state => state.book.add_link(id, path))
    == (user == "root" or user == webmaster)
}

test "not even an admin gives a record a path that leads to another by an index name" {
  (id, path, is_free) = each(
    ("optics", "/physics/index.html", false),
    ("art", "/closed/index.htm", false),
    ("physics", "/physics/studio/index.php", false),
    ("physics", "/annex/index.html", true),
    ("optics", "/physics/old/index.html", true),
  )

  expect is_allowed("root", state => state.book.add_link(id, path)) == is_free
  expect is_allowed("root", state => state.book.place(id, path)) == is_free
}

test "only an admin opens, closes or merges a department, even for its webmaster" {
  user = each("root", "ann")
  is_admin = user == "root"
  expect is_allowed(user, state => state.book.remove("art", campus.notice)) == is_admin
  expect is_allowed(user, state => state.book.place("closed", "/closed")) == is_admin
  expect is_allowed(user, state => state.book.merge("art", "design")) == is_admin
  expect is_allowed(user, state => campus.add_department(edit state, "law", "Law")) == is_admin
}
