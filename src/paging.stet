import server/http

pub type PageSize = Int where 1 <= it <= 500

// Which page of a list to send. `from` is the previous page's `next`.
pub data Wanted { from: Text = "", limit: PageSize = 50 }
pub Wanted is http.Query
