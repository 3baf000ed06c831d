// The query by which a long list is read a page at a time.
import server/http

type PageSize = Int where 1 <= it <= 200

// `from` is the last page's `next`.
pub data Paging is http.Query { from: Text = "", limit: PageSize = 50 }
