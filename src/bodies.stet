// The library refuses whatever a handler's record has no place for, but it only looks at a body
// that the handler reads. So a write that has no use for one takes a `NoBody`.
import json { Json }
import server/http

// It's read from an empty body or `{}`, and anything else gets 400.
pub data NoBody {}

data EmptyObject is Json {}

pub NoBody is http.Input {
  source = :body
  fn read(request: http.Request, _name: Str) -> NoBody {
    sent = request.any_sent()
    if not sent.body().is_empty() { _ = sent.json_strict<EmptyObject>() }
    NoBody {}
  }
}
