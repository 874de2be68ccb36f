// What every list has in common.
import codec
import json { Json }
import server/http
import server/store { Order, Place, SavedKey }

const max_page_size = 200

pub type PageSize = Int where 1 <= it <= max_page_size

// `from` is the previous page's `next`.
pub data Paging is http.Query { from: Text = "", limit: PageSize = 50 }

// For a list of what one record has. Each page has to find all of the record's ids first, so the
// list is only quick if it can come in a few pages.
pub data LongPaging is http.Query { from: Text = "", limit: LongPageSize = 50 }

pub type LongPageSize = Int where 1 <= it <= 1_000_000

pub data Listing<Item> { items: List<Item>, next: Text? }
pub Listing<Item: Json> is Json { writes_null = true }

// ## A list that's one walk through the store

// The store makes the cursor, and starts again if it can't read one. It also ends a page at about
// 1 MiB, whatever the limit.
pub fn page_of_rows<K: SavedKey, V: Copy + Owned, In: Place<V>, O: Order<K, V, In>, Item: Owned>(
  take rows: store.Iter<K, V, In, O>,
  from: Str,
  limit: Int,
  item_of: fn(K, V) -> Item,
) -> Listing<Item> {
  require not rows.has_started

  page = rows.page(from, limit, (key, row) => some(item_of(key, row)))
  Listing { items: page.items, next: page.next }
}

// ## A list that's put together item by item

// A page ends early once it's about this large, so that large items can't make it huge or slow.
const page_bytes = 1 << 20

// A limit past `max_page_size` is how a caller asks for a large record's list in few pages. At
// 1 MiB each, it would still take hundreds, and each would find all of the record's ids again.
const long_page_bytes = 100 << 20

// What an item takes besides its value or its ids.
pub const bytes_beside_a_value = 200

// A page that's being filled.
pub type Page<Item> { limit: Int, items: List<Item> = [], bytes: Int = 0 }

pub fn empty_page<Item>(limit: Int) -> Page<Item> { Page { limit } }

pub fn Page.add(edit self, take item: Item, bytes: Int) {
  @items.push(item)
  @bytes += bytes
}

pub fn Page.is_full(self) -> Bool {
  max_bytes = if @limit > max_page_size { long_page_bytes } else { page_bytes }
  @items.size == @limit or @bytes >= max_bytes
}

pub fn Page.finish(take self, take next: Text?) -> Listing<Item> { Listing { items: @items, next } }

// Such a list's cursor is a text in hex. That's an id for /records, and otherwise a position's
// JSON.
pub fn cursor_of(text: Str) -> Text { codec.hex(text) }

pub fn text_in(cursor: Str) -> Text? { codec.from_hex(cursor)?.into_text() }

pub fn cursor_at<T: Json>(position: T) -> Text { cursor_of(json.encode(position)) }

// As with the store's own cursors, one that can't be read gets the first page.
pub fn position_in<T: Json + Owned>(cursor: Str) -> T? { json.try_decode<T>(try text_in(cursor)) }
