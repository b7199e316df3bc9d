// How a record is shown, to visitors and to staff alike.
import json { Json }
import ./addresses { Notice }
import ./state { State, Values }

// It has an `address` if it's live, and otherwise says what became of it.
pub data RecordView {
  id: Text,
  content_type: Text,
  department: Text,
  parent: Text?,
  address: Text? = none,
  removed: Notice? = none,
  merged_into: Text? = none,
  fields: Values,
}

pub RecordView is Json { content_type as "type" }

pub fn record(state: State, id: Str) -> RecordView {
  row = state.record(id)
  var view = RecordView {
    id,
    content_type: row.content_type,
    department: row.department,
    parent: row.parent,
    fields: state.values.get(id) else panic("each record has values"),
  }

  match state.book.standings.get(id) else panic("each record is in the book") {
    :live(holding) => view.address = holding.address
    :removed(notice) => view.removed = notice
    :merged(into) => view.merged_into = into
  }

  view
}
