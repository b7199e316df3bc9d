// The refusals that several modules give.
import error

// `field` is its path in the request's body, such as "pattern" or "fields.title".
pub fn invalid(field: Str, take why: error.Sentence) -> error.Error {
  error.with_field(error.bad_request(why), field)
}

pub fn not_live() -> error.Error {
  error.conflict("it has been removed or merged", code: "not_live")
}
