// What a route reads from its request when it has no use for a body.
import json { Json }
import server/http

// A handler that took no body at all would ignore whatever was sent. One that takes this accepts
// only an empty body or `{}`, and any other gets the 400 that another route's bad body would.
pub data NoBody {}

data NoFields is Json {}

pub NoBody is http.Input {
  source = :body

  fn read(request: http.Request, _name: Str) -> NoBody {
    sent = request.any_sent()
    if not sent.body().is_empty() { _ = sent.read<NoFields>() }
    NoBody {}
  }
}
