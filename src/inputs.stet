// Inputs that several routes read.
import json { Json }
import server/http
import server/owned

pub type Name = Text
  where not it.is_blank() and it.char_count() <= 200, "must have 1 to 200 characters"

// A list's `after` and `limit`, from the query string.
pub type Paging = owned.Wanted<100>

// The body of a change that takes no fields, which has to be `{}` or left out. A handler that reads
// no body would ignore whatever it was sent.
pub type NoFields {}

data EmptyObject is Json {}

pub NoFields is http.Input {
  source = :body
  fn read(request: http.Request, _name: Str) -> NoFields {
    sent = request.any_sent()
    if not sent.body().is_empty() { _ = sent.read<EmptyObject>() }
    NoFields {}
  }
}
