// Defining content types. A type only ever gains fields and parents, so the records and patterns
// that fit it once always will.
import error
import ./derive
import ./pattern { Placeholder }
import ./state { ContentType, department_type, Field, Name, State }

const max_list_size = 100

pub fn add(edit state: State, name: Str, take new: ContentType) {
  if state.types.has(name) {
    fail error.conflict("a type already has that name", code: "taken")
  }

  state.types.insert(name, new)  // first, since it may be its own parent
  check_definition(state, name)
}

pub fn extend(edit state: State, name: Str, fields: [Name], parents: [Name]) {
  var content_type = error.found(state.types.get(name))
  for field in fields { content_type.fields.push(Field { name: field }) }
  content_type.parents.extend(parents)
  state.types.put(name, content_type)
  check_definition(state, name)
}

pub fn set_pattern(edit state: State, name: Str, text: Str) {
  if not state.types.update(name, row => row.pattern = text) { fail error.not_found() }
  check_pattern(state, name, text)

  // `refresh` goes on to the records below these, which covers the rest of this type.
  ids = state.records.all_with_key(it => it.content_type, name).keys()
  derive.refresh(edit state, ids.filter(id => not is_below_type(state, id, name)))
}

fn is_below_type(state: State, id: Str, name: Str) -> Bool {
  var above = state.record(id).parent
  while above is some(parent) {
    record = state.record(parent)
    if record.content_type == name { return true }
    above = record.parent
  }

  false
}

fn check_definition(state: State, name: Str) {
  content_type = state.content_type(name)
  field_names = content_type.fields.map(field => field.name)
  check_list("fields", field_names)
  if field_names.any(field => pattern.is_reserved(field)) {
    fail invalid("fields", "can't be called parent or department")
  }

  check_list("parents", content_type.parents)
  if not content_type.parents.all(parent => state.types.has(parent)) {
    fail invalid("parents", "must be content types")
  }

  if name == department_type {
    if not content_type.parents.is_empty() { fail invalid("parents", "a department has none") }
  } else if content_type.parents.is_empty() {
    fail invalid("parents", "can't be empty")
  }

  check_pattern(state, name, content_type.pattern)
}

fn check_list(list: Str, names: [Name]) {
  if names.size > max_list_size { fail invalid(list, "can be {max_list_size} at most") }
  if Set.of(names).size < names.size { fail invalid(list, "can't have a name twice") }
}

fn check_pattern(state: State, name: Str, text: Str) {
  parsed = pattern.parse(text) catch e { fail invalid("pattern", "{e.message}") }
  if name == department_type and parsed.base is not :root {
    fail invalid("pattern", "must start with / for a department")
  }

  if not parsed.placeholders().all(placeholder => may_have_value(state, name, placeholder)) {
    fail invalid("pattern", "names a field that the type doesn't have")
  }
}

// A record's parent may be of several types, and it's enough that one of them has the field.
fn may_have_value(state: State, name: Str, placeholder: Placeholder) -> Bool {
  sources = match placeholder.source {
    :department => Set<Text>.of([department_type])
    :ancestor(steps) => ancestor_types(state, name, steps)
  }

  sources.any(source => state.content_type(source).has_field(placeholder.field))
}

fn ancestor_types(state: State, name: Str, steps: Int) -> Set<Text> {
  var found = Set<Text>.of([name])
  for _ in 0..steps {
    var above = Set<Text>()
    for each_type in found {
      for parent in state.content_type(each_type).parents { above.add(parent) }
    }

    found = above
  }

  found
}

fn invalid(field: Str, take why: error.Sentence) -> error.Error {
  error.with_field(error.bad_request(why), field)
}
