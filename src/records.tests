import ./addresses { Move }
import ./campus { notice, move, set_field, titled }

test "an address is built from a record's fields and from the records above it" {
  var state = campus.new()
  campus.define(edit state, "news", `/{department.name}/{parent.parent.title}/{code}/{title}`)
  campus.add(edit state, "site", "physics", "lab")
  campus.add(edit state, "page", "lab", "people", "Our People")
  campus.add(edit state, "news", "people", "prize")
  campus.add(edit state, "news", "physics", "ball", "?")
  expect state.book.address_of("people") == "/physics/lab/our-people"
  expect state.book.address_of("prize") == "/physics/lab/prize"
  expect state.book.address_of("ball") == "/physics/untitled"
}

test "a record has to fit its type" {
  var state = campus.new()
  campus.define(edit state, "kiln", "/kiln", "art")
  campus.add(edit state, "page", "physics", "home")
  var stray = titled("a")
  stray["room"] = "1"
  expect add(
    edit state,
    "x",
    "page",
    "physics",
    each(stray, titled(" "), Map()),
  ) fails error.Error { status: 400, .. }
  expect campus.add(edit state, "nothing", "physics", "x") fails error.Error { status: 400, .. }
  expect campus.add(edit state, each("site", "department"), "home", "x") fails error.Error {
    code: "wrong_parent",
    ..,
  }

  expect campus.add(edit state, "kiln", "physics", "x") fails error.Error {
    code: "foreign_type",
    ..,
  }
}

test "an address can't grow too long to be asked for" {
  var state = campus.new()
  for depth in 0..24 {
    parent = if depth == 0 { "art" } else { "{depth - 1}" }
    campus.add(edit state, "page", parent, "{depth}", "a".repeat(80))
  }

  campus.add(edit state, "page", "23", "fits", "a".repeat(51))
  expect state.book.address_of("fits")?.size == 2_000
  expect campus.add(edit state, "page", "23", "x", "a".repeat(52)) fails error.Error {
    code: "address_too_long",
    ..,
  }
}

test "a rename moves every address that's built on it, however far below" {
  var state = campus.new()
  campus.define(edit state, "flat", `/{title}`)
  campus.define(edit state, "news", `/{department.name}-news/{title}`)
  campus.add(edit state, "page", "physics", "optics")
  campus.add(edit state, "flat", "optics", "lasers")
  campus.add(edit state, "news", "optics", "prize")
  before = copy state.book
  set_field(edit state, "physics", "name", "Science")
  expect state.book.moves_since(before) == [
    Move { record: "physics", from: "/physics", to: "/science" },
    Move { record: "prize", from: "/physics-news/prize", to: "/science-news/prize" },
    Move { record: "optics", from: "/physics/optics", to: "/science/optics" },
  ]
}

test "records that clashed keep their numbers when they move together, whichever is older" {
  var state = campus.new()
  campus.add(edit state, "page", "physics", "a", "Light")
  campus.add(edit state, "page", "physics", "b", "Optics")
  set_field(edit state, "a", "title", "Optics")
  set_field(edit state, "physics", "name", "Science")
  expect state.book.address_of("b") == "/science/optics"
  expect state.book.address_of("a") == "/science/optics-2"
}

test "only an optional field can be cleared" {
  var state = campus.new()
  campus.define(edit state, "course", `/{code}/{title}`)
  campus.add(edit state, "course", "art", "clay")
  set_field(edit state, "clay", "code", "A1")
  expect state.book.address_of("clay") == "/a1/clay"
  set_field(edit state, "clay", "code", none)
  expect state.book.address_of("clay") == "/clay"
  expect set_field(edit state, "clay", "cdoe", none) fails error.Error { status: 400, .. }
  expect set_field(edit state, "clay", "title", none) fails error.Error { status: 400, .. }
}

test "a record takes those below it to its new parent's department" {
  var state = campus.new()
  campus.add(edit state, "site", "physics", "lab")
  campus.add(edit state, "page", "lab", "people")
  move(edit state, "lab", "art")
  expect state.record("people").department == "art"
  expect state.book.resolve("/physics/lab/people") == :moved("/art/lab/people")
}

test "a record can't go under itself, or take a department's own type elsewhere" {
  var state = campus.new()
  campus.define(edit state, "kiln", "/kiln", "art")
  campus.add(edit state, "page", "art", "clay")
  campus.add(edit state, "page", "clay", "pots")
  campus.add(edit state, "kiln", "pots", "big")
  expect move(edit state, "clay", each("clay", "pots")) fails error.Error { code: "cycle", .. }
  expect move(edit state, "art", "physics") fails error.Error { code: "wrong_parent", .. }
  expect move(edit state, "clay", "physics") fails error.Error { code: "foreign_type", .. }
}

test "a record is removed after those under it, and restored before them" {
  var state = campus.new()
  campus.add(edit state, "page", "art", "clay")
  campus.add(edit state, "page", "clay", "pots")
  expect campus.remove(edit state, each("clay", "art")) fails error.Error {
    code: "has_children",
    ..,
  }

  for id in ["pots", "clay"] { campus.remove(edit state, id) }
  expect remove_or_correct_note(edit state, "clay", none, Moment.epoch()) fails error.Error {
    code: "not_live",
    ..,
  }

  expect set_field(edit state, "clay", "title", "Mud") fails error.Error { code: "not_live", .. }
  expect restore(edit state, "pots") fails error.Error { code: "parent_not_live", .. }
  expect campus.add(edit state, "page", "clay", "x") fails error.Error {
    code: "parent_not_live",
    ..,
  }

  expect restore(edit state, "art") fails error.Error { code: "not_removed", .. }

  set_field(edit state, "art", "name", "Design")
  expect state.book.resolve("/art/clay") == :removed(notice)
  expect state.book.resolve("/design/clay") == :unknown
  restore(edit state, "clay")
  expect state.book.resolve("/art/clay") == :moved("/design/clay")
  expect state.book.resolve("/art/clay/pots") == :removed(notice)
}

test "a removed record follows its parent to a department where it can't be restored" {
  var state = campus.new()
  campus.define(edit state, "kiln", "/kiln", "art")
  campus.add(edit state, "page", "art", "clay")
  campus.add(edit state, "kiln", "clay", "big")
  campus.remove(edit state, "big")
  move(edit state, "clay", "physics")
  expect state.record("big").department == "physics"
  expect restore(edit state, "big") fails error.Error { code: "foreign_type", .. }
}
