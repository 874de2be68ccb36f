// What every list has in common.
import codec
import json { Json }
import server/http

pub type PageSize = Int where 1 <= it <= 200

// `from` is the previous page's `next`.
pub data Paging is http.Query { from: Text = "", limit: PageSize = 50 }

// For a list that isn't one walk through the store. As with the store's own cursors, one that can't
// be read gets the first page.
pub fn Paging.position<T: Json + Owned>(self) -> T? {
  json.try_decode<T>(try codec.from_hex(@from)?.into_text())
}

pub fn cursor_at<T: Json>(position: T) -> Text { codec.hex(json.encode(position)) }

pub data Listing<Item> { items: List<Item>, next: Text? }
pub Listing<Item: Json> is Json { writes_null = true }
