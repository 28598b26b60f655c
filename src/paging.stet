// The query by which a caller goes through a long list, such as that of the books, a part at a
// time.
import server/http

type ListLimit = Int where 1 <= it <= 200

// `from` is the last reply's `next`.
pub data Paging is http.Query { from: Text = "", limit: ListLimit = 50 }
