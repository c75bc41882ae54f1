// A list that can be long is sent a page at a time.
import json { Json }
import server/http

pub type PageSize = Int where 1 <= it <= 200
pub data Wanted is http.Query { cursor: Text = "", limit: PageSize = 50 }

// `next` is the cursor of the following page, and is left out of the last one.
pub data Page<T> { items: List<T>, next: Text? }
pub Page<T: Json> is Json
