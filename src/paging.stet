// A list is sent a page at a time. A page's `next` is the `cursor` that asks for the following one.
import json { Json }
import server/http

pub type PageSize = Int where 1 <= it <= 500
pub data Paging is http.Query { cursor: Text = "", limit: PageSize = 100 }

pub data Page<T> { items: List<T>, next: Text? }
pub Page<T: Json> is Json { writes_null = true }
