// What can be done to a department that can't be done to other records.
import ./derive
import ./state { department_type, Record, State }

pub fn add(edit state: State, id: Str, name: Str) {
  state.records.insert(id, Record { content_type: department_type, parent: none, department: id })
  state.values.insert(id, Map.of_pairs([("name", name)]))
  derive.place(edit state, id)
}
