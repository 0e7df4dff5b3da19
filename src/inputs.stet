// Inputs that several routes take.
import error
import format
import url
import server/http { Query }
import server/owned

pub type Name = Text where 1 <= it.char_count() <= 100

// Reads a list's `after` and `limit` from the query string.
pub type Paging = owned.Wanted<200>

// Refuses a query name that isn't a field of A or B. The library would ignore it, and a misspelled
// filter would then list everything. So every list and report takes one of these.
pub type QueryOnly<A, B = NoQuery> {}

pub data NoQuery is Query {}

const names_in<T: Query>: List<Str> = format.names_of<T, http.InQuery>()

pub QueryOnly<A: Query, B: Query> is http.Input {
  source = :query

  fn read(request: http.Request, _name: Str) -> QueryOnly<A, B> {
    (_, query) = request.target().cut('?')
    for param in url.parse_query(query else "") {
      if not names_in<A>.has(param.name) and not names_in<B>.has(param.name) {
        fail error.with_field(error.bad_request("this route doesn't take it"), param.name)
      }
    }

    QueryOnly {}
  }
}
