// Checks the query of a report or a list. The library would skip a name that it doesn't know, and
// take an empty value as left out, so a slip would give the wrong report.
import error
import format
import url
import server/http
import server/owned

// For a list that only takes `limit` and `after`.
pub type Paging = owned.Wanted<500>

// A handler takes this just before its T. It refuses any name but T's, and any empty value but
// `after`. It doesn't wrap the T, since the access tests would then no longer make up queries.
pub type Only<T> {}

pub Only<T: http.Query> is http.Input {
  source = :query
  fn read(request: http.Request, _name: Str) -> Only<T> {
    (_, query) = request.target().cut('?')
    for param in url.parse_query(query else "") {
      if not names<T>.has(param.name) { fail refusal(param, "it isn't a name that this takes") }
      if param.value.is_empty() and param.name != "after" { fail refusal(param, "it's empty") }
    }

    Only {}
  }
}

const names<T: http.Query>: List<Str> = format.names_of<T, http.InQuery>()

fn refusal(param: url.Param, reason: error.Sentence) -> error.Error {
  error.with_field(error.bad_request(reason), param.name)
}
