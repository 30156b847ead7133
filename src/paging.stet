// The shape that every list has.
import json { Json }
import server/http
import server/store

pub type PageSize = Int where 1 <= it <= 200
pub data Wanted is http.Query { cursor: Text = "", limit: PageSize = 50 }

// `next` is the cursor for the following page, or null on the last one.
pub data Listing<T> { items: List<T>, next: Text? }
pub Listing<T: Json> is Json { writes_null = true }

pub fn listing<T: Owned>(take page: store.Page<T>) -> Listing<T> {
  Listing { items: page.items, next: page.next }
}
