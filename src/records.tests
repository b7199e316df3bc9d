import ./campus { titled }

test "an address is built from a record's fields and from the records above it" {
  var state = campus.new()
  campus.define(edit state, "news", `/{department.name}/{parent.parent.title}/{code}/{title}`)
  campus.add(edit state, "site", "physics", "lab")
  campus.add(edit state, "page", "lab", "people", "Our People")
  campus.add(edit state, "news", "people", "prize")
  campus.add(edit state, "news", "physics", "ball", "?")
  expect state.book.address_of("people") == "/physics/lab/our-people"
  expect state.book.address_of("prize") == "/physics/lab/prize"
  expect state.book.address_of("ball") == "/physics/untitled"
}

test "a record has to fit its type" {
  var state = campus.new()
  campus.define(edit state, "kiln", "/kiln", "art")
  campus.add(edit state, "page", "physics", "home")
  var stray = titled("a")
  stray["room"] = "1"
  expect add(
    edit state,
    "x",
    "page",
    "physics",
    each(stray, titled(" "), Map()),
  ) fails error.Error { status: 400, .. }
  expect campus.add(edit state, "nothing", "physics", "x") fails error.Error { status: 400, .. }
  expect campus.add(edit state, each("site", "department"), "home", "x") fails error.Error {
    code: "wrong_parent",
    ..,
  }

  expect campus.add(edit state, "kiln", "physics", "x") fails error.Error {
    code: "foreign_type",
    ..,
  }
}

test "an address can't grow too long to be asked for" {
  var state = campus.new()
  for depth in 0..24 {
    parent = if depth == 0 { "art" } else { "{depth - 1}" }
    campus.add(edit state, "page", parent, "{depth}", "a".repeat(80))
  }

  campus.add(edit state, "page", "23", "fits", "a".repeat(51))
  expect state.book.address_of("fits")?.size == 2_000
  expect campus.add(edit state, "page", "23", "x", "a".repeat(52)) fails error.Error {
    code: "address_too_long",
    ..,
  }
}
