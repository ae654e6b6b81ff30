// Inputs that refuse what a route doesn't take. The library refuses an unknown field in a body, but
// ignores an unknown query parameter, and the whole body if the handler reads none.
import error
import format
import json { Json }
import url
import server/http { Input }

// A query string that has only T's fields.
pub data Query<T> { value: T }

const names<T: http.Query>: List<Str> = format.names_of<T, http.InQuery>()

pub Query<T: http.Query + Input> is Input {
  source = :query

  fn read(request: http.Request, _name: Str) -> Query<T> {
    (_, query) = request.target().cut('?')
    for param in url.parse_query(query else "") {
      if not names<T>.has(param.name) {
        unknown = error.bad_request("isn't a known query parameter", code: "unknown_name")
        fail error.with_field(unknown, param.name)
      }
    }

    Query { value: request.any_sent().read<T>() }
  }
}

pub data NoFields is Json, http.Query {}
pub type NoQuery = Query<NoFields>

// A body that's empty, or `{}`.
pub data NoBody {}

pub NoBody is Input {
  source = :request  // With :body, a GET couldn't take it, though one can be sent a body.

  fn read(request: http.Request, _name: Str) -> NoBody {
    sent = request.any_sent()
    if not sent.body().is_empty() { _ = sent.json_strict<NoFields>() }
    NoBody {}
  }
}
