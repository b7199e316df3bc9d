// What editors do to records. Each of these leaves every live record at the address that its
// pattern gives, or fails, and the store then discards its edits.
import error
import unicode
import ./derive
import ./state { ContentType, Record, State, Values }

pub fn add(edit state: State, id: Str, type_name: Str, parent: Str, take values: Values) {
  content_type = error.check_field("type", state.types.get(type_name), "isn't a content type")
  check_parent(state, content_type, parent)
  check_values(content_type, values)
  department = state.record(parent).department
  check_usable(content_type, department)
  state.records.insert(id, Record { content_type: type_name, parent, department })
  state.values.insert(id, values)
  derive.place(edit state, id)
}

fn check_values(content_type: ContentType, values: Values) {
  for name, _ in values {
    if not content_type.has_field(name) {
      fail error.with_field(error.bad_request("isn't a field of this type"), "fields.{name}")
    }
  }

  for field in content_type.fields {
    if field.required and unicode.trim(values.get(field.name) else "").is_empty() {
      fail error.with_field(error.bad_request("is required"), "fields.{field.name}")
    }
  }
}

fn check_parent(state: State, content_type: ContentType, parent: Str) {
  if not content_type.parents.any(name => name == state.record(parent).content_type) {
    fail error.conflict("a record of this type can't be under that one", code: "wrong_parent")
  }

  if state.book.holding(parent) is none {
    fail error.conflict("the parent has been removed or merged", code: "parent_not_live")
  }
}

// Otherwise one department's webmaster could move another's addresses, by changing a pattern.
fn check_usable(content_type: ContentType, department: Str) {
  if content_type.department is some(owner) and owner != department {
    fail error.conflict("a record's type is another department's", code: "foreign_type")
  }
}
