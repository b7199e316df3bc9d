// What can be done to a department that can't be done to other records.
import error
import ./derive
import ./records
import ./state { department_type, FieldValue, Record, State }

pub fn add(edit state: State, id: Str, name: FieldValue) {
  state.records.insert(id, Record { content_type: department_type, parent: none, department: id })
  state.values.insert(id, Map.of_pairs([("name", name)]))
  derive.place(edit state, id)
}

// Fails unless `id`, which came from a caller, is a department that's still open.
pub fn check_open(state: State, id: Str) {
  if error.found(state.records.get(id)).parent is not none { fail error.not_found() }
  records.check_live(state, id)
}
