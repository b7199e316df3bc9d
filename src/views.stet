// How a record is shown, to visitors and to staff alike.
import json { Json }
import ./state { State, Values }

pub data RecordView {
  id: Text,
  content_type: Text,
  department: Text,
  parent: Text?,
  address: Text?,
  fields: Values,
}

pub RecordView is Json { content_type as "type" }

pub fn record(state: State, id: Str) -> RecordView {
  row = state.record(id)
  RecordView {
    id,
    content_type: row.content_type,
    department: row.department,
    parent: row.parent,
    address: state.book.address_of(id),
    fields: state.values.get(id) else panic("each record has values"),
  }
}
