fn definition(fields: [Name], parents: [Text], pattern: Str) -> ContentType {
  ContentType {
    name: "any",
    department: none,
    fields: fields.map(name => Field { name }),
    parents,
    pattern,
  }
}

fn with_course() -> State {
  var state = State {}
  state.add_built_in_type()
  add(edit state, "course", definition(["code"], ["department"], `/{code}`))
  state
}

// Returns the part of the definition that's refused, or "" if it's accepted.
fn refused_part(fields: [Name], parents: [Text], pattern: Str) -> Text {
  var state = with_course()
  add(edit state, "page", definition(fields, parents, pattern)) catch e { return error.field_of(e) }

  ""
}

test refused_part {
  ["title"], ["course"], `{parent}/{title}`             => ""
  ["title"], ["course", "page"], `/{parent.code}/{parent.title}/{parent.parent.name}` => ""
  [], ["course"], `/{department.name}/syllabus`         => ""
  ["title", "title"], ["course"], "/a"                  => "fields"
  ["parent"], ["course"], "/a"                          => "fields"
  ["title"], [], "/a"                                   => "parents"
  ["title"], ["site"], "/a"                             => "parents"
  ["title"], ["course"], "a"                            => "pattern"
  ["title"], ["course"], `/{titel}`                     => "pattern"
  ["title"], ["course"], `/{parent.title}`              => "pattern"
  ["title"], ["course"], `/{parent.parent.parent.name}` => "pattern"
  ["title"], ["course"], `/{department.code}`           => "pattern"
}

test "a type gains optional fields and parents, and its id is taken for good" {
  var state = with_course()
  extend(edit state, "course", ["title"], ["course"])
  expect state.content_type("course")
    == definition(["code", "title"], ["department", "course"], `/{code}`)
  expect add(edit state, "course", definition([], ["course"], "/a")) fails error.Error {
    status: 409,
    ..,
  }

  expect extend(edit state, "department", [], ["course"]) fails error.Error { status: 400, .. }
}
