// Defining content types. A type only ever gains fields and parents, so the records and patterns
// that fit it once always will.
import error
import ./derive
import ./pattern { Placeholder }
import ./refusals { invalid }
import ./state { ContentType, department_type, Field, Name, State }
import ./tree { Id }
import ./wishes

const max_list_size = 100

pub fn add(edit state: State, id: Str, take new: ContentType) {
  claim if succeeds and (old state).is_valid() { state.is_valid() }
  claim identical(state.book, (old state).book)

  if state.types.has(id) {
    fail error.conflict("a type already has that name", code: "taken")
  }

  state.types.insert(id, new)  // first, since it may be its own parent
  check_definition(state, id)
}

pub fn extend(edit state: State, id: Str, fields: [Name], parents: [Text]) {
  claim if succeeds and (old state).is_valid() { state.is_valid() }
  claim identical(state.book, (old state).book)  // so it needs no preview

  var content_type = error.found(state.types.get(id))
  for field in fields { content_type.fields.push(Field { name: field }) }
  content_type.parents.extend(parents)
  state.types.put(id, content_type)
  check_definition(state, id)
}

pub fn set_pattern(edit state: State, id: Str, text: Str) {
  claim if succeeds and (old state).is_valid() { state.is_valid() }
  claim if succeeds { state.types.row(id)?.pattern == text }
  claim state.book.has_only_moved((old state).book)

  if not state.types.update(id, row => row.pattern = text) { fail error.not_found() }
  check_pattern(state, id, text)

  of_type = state.records.all_with_key(it => it.content_type, id).keys()
  prove if (old state).is_valid() { wishes.all_will_follow(state, of_type) } by {
    prove every record: Id {
      if state.records.row(record)?.content_type == id {
        tree.is_within_any(state.records, record, of_type)
      }
    } by {
      tree.is_within_above(state.records, record, 0)
    }

    wishes.edit_is_covered(old state, state, of_type)
  }

  derive.refresh(edit state, of_type)
}

fn check_definition(state: State, id: Str) {
  content_type = state.content_type(id)
  field_names = content_type.fields.map(field => field.name)
  check_list("fields", field_names)
  if field_names.any(field => pattern.is_reserved(field)) {
    fail invalid("fields", "can't be called parent or department")
  }

  check_list("parents", content_type.parents)
  for parent in content_type.parents {
    parent_type = state.types.get(parent) else fail invalid("parents", "must be content types")
    if content_type.department is some(owner) and not parent_type.is_usable_in(owner) {
      fail invalid("parents", "can't be another department's types")
    }
  }

  if id == department_type {
    if not content_type.parents.is_empty() { fail invalid("parents", "a department has none") }
  } else if content_type.parents.is_empty() {
    fail invalid("parents", "can't be empty")
  }

  check_pattern(state, id, content_type.pattern)
}

fn check_list(list: Str, names: [Text]) {
  if names.size > max_list_size { fail invalid(list, "can be {max_list_size} at most") }
  if Set.of(names).size < names.size { fail invalid(list, "can't have a name twice") }
}

fn check_pattern(state: State, id: Str, text: Str) {
  parsed = pattern.parse(text) catch e { fail invalid("pattern", "{e.message}") }
  if id == department_type and parsed.base is not :root {
    fail invalid("pattern", "must start with / for a department")
  }

  if not parsed.placeholders.all(placeholder => may_have_value(state, id, placeholder)) {
    fail invalid("pattern", "names a field that the type doesn't have")
  }
}

// A record's parent may be of several types, and it's enough that one of them has the field.
fn may_have_value(state: State, id: Str, placeholder: Placeholder) -> Bool {
  sources = match placeholder.source {
    :department => Set<Text>.of([department_type])
    :ancestor(steps) => ancestor_types(state, id, steps)
  }

  sources.any(source => state.content_type(source).has_field(placeholder.field))
}

fn ancestor_types(state: State, id: Str, steps: Int) -> Set<Text> {
  var found = Set<Text>.of([id])
  for _ in 0..steps {
    var above = Set<Text>()
    for each_type in found {
      for parent in state.content_type(each_type).parents { above.add(parent) }
    }

    found = above
  }

  found
}
