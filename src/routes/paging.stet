// How every list is asked for and sent.
import json { Json }
import server/http
import server/store

pub type Limit = Int where 1 <= it <= 200
pub data Wanted is http.Query { from: Text = "", limit: Limit = 50 }

// `next` is the `from` of the following page, or null on the last one.
pub data Listing<T: Owned> { items: List<T>, next: Text? }
pub Listing<T: Json + Owned> is Json { writes_null = true }

pub fn Listing.of<T: Owned>(take page: store.Page<T>) -> Listing<T> {
  Listing { items: page.items, next: page.next }
}
