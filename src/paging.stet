// The query string of a route that lists rows.
import server/http

pub type PageSize = Int where 1 <= it <= 200

// `from` is the `next` of the page before.
pub data Page { from: Text = "", limit: PageSize = 50 }
pub Page is http.Query
