// The token that ties a change to its preview. Pattern changes, merges and imports all need one.
import codec
import error
import json { Json }
import sha256

// It stands for what was asked and what the preview listed. It needn't be secret, since it only
// shows that the caller has been sent that list.
pub fn of<Asked: Json, Listed: Json>(asked: [Asked], listed: [Listed]) -> Text {
  var hash = sha256.Sha256.new()
  for item in asked { hash.add(json.encode(item)) }
  for item in listed { hash.add(json.encode(item)) }
  codec.hex(hash.digest())
}

// `subject` is the refusal's word for what was previewed.
pub fn check(sent: Str, current: Str, subject: Literal) {
  if sent != current {
    fail error.conflict("that isn't this {subject}'s current preview", code: "stale_preview")
  }
}
