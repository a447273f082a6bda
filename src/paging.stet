// How a list is asked for and sent, a page at a time.
import json { Json }
import server/http
import server/store

pub type PageSize = Int where 1 <= it <= 1000
pub data Wanted is http.Query { from: Text = "", limit: PageSize = 100 }

pub data Listed<T> { items: List<T>, next: Text? }
pub Listed<T: Json> is Json { writes_null = true }

pub fn listed<T: Owned + Copy>(take page: store.Page<T>) -> Listed<T> {
  Listed { items: page.items, next: page.next }
}
