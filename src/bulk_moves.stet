// Pattern changes and merges, which may move many addresses and so need a preview. A preview makes
// the real change on a copy of the state, so there's no second version of it that could disagree.
import json { Json }
import ./addresses { Move }
import ./content_types
import ./departments { Merger }
import ./preview_token
import ./state { State }
import ./tree { Id }

pub data NewPattern { type_id: Text, pattern: Text }

pub type Change = set_pattern(NewPattern) | merge(Merger)
Change is Json

// `token` stands for this change with exactly these moves.
pub data MovePreview is Json { moves: List<Move>, token: Text }

pub fn preview(state: State, change: Change) -> MovePreview {
  claim if succeeds { result.token == preview_token.of([change], result.moves) }

  var draft = copy state

  // allow(lost-edit): a preview is a dry run
  make(edit draft, change)
}

// Makes the change, and fails unless it moved what the preview with this token listed. Edits since
// the preview don't matter, as long as they left that list as it was.
pub fn confirm(edit state: State, change: Change, token: Str) -> MovePreview {
  claim if succeeds {
    result.token == token and token == preview_token.of([change], result.moves)
  }

  // It goes ahead just when a preview made now would give this token, and lists the same.
  claim if preview(old state, change) returns listed {
    succeeds == (listed.token == token) and (fails or result == listed)
  }

  claim if succeeds and (old state).book.is_sound() {
    state.book.has_made_just((old state).book, result.moves)
  }

  // A preview only lists moves, so nothing else may become of a link. No record is taken down or
  // brought back, and only the department that was named is merged.
  claim if succeeds {
    every id: Id {
      state.book.has_same_fate((old state).book, id)
        or (change is :merge(merger) and id == merger.from)
    }
  }

  // It's the change that was asked for.
  claim if succeeds {
    match change {
      :set_pattern(new) => state.types.row(new.type_id)?.pattern == new.pattern
      :merge(merger) => state.book.standings.row(merger.from) == :merged(merger.into)
    }
  }

  made = make(edit state, change)
  preview_token.check(token, made.token, "change")
  made
}

fn make(edit state: State, change: Change) -> MovePreview {
  claim if succeeds { result.token == preview_token.of([change], result.moves) }
  claim if succeeds and (old state).book.is_sound() {
    state.book.has_made_just((old state).book, result.moves)
  }

  before = copy state.book
  match change {
    :set_pattern(new) => content_types.set_pattern(edit state, new.type_id, new.pattern)
    :merge(merger) => departments.merge(edit state, merger)
  }

  moves = state.book.moves_since(before)
  MovePreview { token: preview_token.of([change], moves), moves }
}
