// How every list is asked for and sent.
import json { Json }
import server/http
import server/store

pub type PageSize = Int where 1 <= it <= 200
pub data Wanted { from: Text = "", limit: PageSize = 50 }
pub Wanted is http.Query

pub data Listed<T> { items: List<T>, next: Text? }
pub Listed<T: Json> is Json { writes_null = true }

pub fn listed<T: Owned>(take page: store.Page<T>) -> Listed<T> {
  Listed { items: take page.items, next: take page.next }
}
