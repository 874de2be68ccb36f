// What every list has in common.
import codec
import json { Json }
import server/http

const max_page_size = 200

pub type PageSize = Int where 1 <= it <= max_page_size

// `from` is the previous page's `next`.
pub data Paging is http.Query { from: Text = "", limit: PageSize = 50 }

// For a list of what one record has. Each page has to find all of the record's ids first, so the
// list is only quick if it can come in a few pages.
pub data LongPaging is http.Query { from: Text = "", limit: LongPageSize = 50 }

pub type LongPageSize = Int where 1 <= it <= 1_000_000

// A page ends early once it's about this large, so that large items can't make it huge or slow.
pub const page_bytes = 1 << 20
const long_page_bytes = 100 << 20

// What an item takes besides its value or its ids.
pub const bytes_beside_a_value = 200

pub fn LongPaging.is_full(self, items: Int, bytes: Int) -> Bool {
  items == @limit or bytes >= if @limit > max_page_size { long_page_bytes } else { page_bytes }
}

// For a list that isn't one walk through the store. As with the store's own cursors, one that can't
// be read gets the first page.
pub fn LongPaging.position<T: Json + Owned>(self) -> T? {
  json.try_decode<T>(try codec.from_hex(@from)?.into_text())
}

pub fn cursor_at<T: Json>(position: T) -> Text { codec.hex(json.encode(position)) }

pub data Listing<Item> { items: List<Item>, next: Text? }
pub Listing<Item: Json> is Json { writes_null = true }
