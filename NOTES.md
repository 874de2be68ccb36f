# Notes

## Open questions about the spec

There are none.

## Rules that must always hold

1. The same messages give the same records, in whatever order they arrive and however often.
2. Each field has the value from the highest-ranked sender, then the latest event time, with a fixed
   tiebreak, among all of its record's messages. It names the message that supplied it.
3. An event never undoes a higher-numbered one that has the same inbox and event time. A sequence
   number never overrules a rank or an event time, and two inboxes' numbers are never compared.
4. A message that was accepted is never lost or altered. It's either applied, or held with a reason,
   and a held message fills no field and links nothing.
5. Every id that an applied message gives is in exactly one record. Two ids share one exactly when
   applied messages link them, directly or through other ids.
6. A number that `except` lists never links or holds a message, however either is spelled.
7. After a replay, the records and their joins are what they'd be if the inbox had always had that
   mapping. A record that's given without `replaying` never comes from a half-replayed history.
8. Unless a replay runs, paging through `/records` misses no customer who was there at the start,
   whatever senders post meanwhile.
9. A sender can only post to its own inbox, only analysts and administrators can read, and only
   administrators can change inboxes, mappings and ranks. A receipt tells a sender nothing of what
   others have sent.

## Other rules

- **Setting up.** An inbox's or a field's name is 1 to 64 lower-case letters, digits, `_` or `-`,
  and an inbox can't be renamed or removed. A request that saves a mapping or a field's ranks may be
  up to 2 MiB. Any valid mapping fits, if what it has in `except` are usable ids.
- **Posting.** A sender posts one JSON event with its bearer token, and a provider's own signature
  doesn't sign it in. A list of events is one message. A form, a gzipped body, and JSON that repeats
  a name in an object or is over 100 levels deep are held as `not_json`. A message over 1 MiB is
  refused with 413, and isn't held.
- **Keeping.** There's no way to erase a message or a customer. Senders have no quota, so one can
  fill the disk, and then every sender's new messages are refused with 507.
- **Repeats.** Only a message's inbox and content make it a repeat, and not a shared event id or
  sequence number. An `Idempotency-Key` is ignored. JSON bodies may differ in spacing, the order of
  names, or how a string or a number is spelled, and the first to arrive is kept. Any other body is
  compared byte for byte.
- **Holding.** A message is applied whole or held whole, and nobody can hold one by hand. It's held
  if it neither fills a field nor gives a link, or if its values come to over 64 KiB of JSON. If
  several reasons are true, it's given the first: about the customer, the event time, the sequence
  number, each link, and then each field, in the mapping's order.
- **Ids.** A usable id, a customer's or a link's, is at most 256 bytes before its namespace, isn't
  blank, and has no ASCII control character or U+FFFD. 42 and "42" are the same, and one that's
  negative or has over 21 digits has to be in quotes. Ids are compared by their whole texts,
  untrimmed. So "none@example.com " with a space is another id, which `except` has to list too, and
  a sender with no namespace can fill or join another's ids by sending "billing:c1".
- **Links.** Ids are joined from the moment that the message is acknowledged, whatever its rank or
  event time. A later message with another link or a null doesn't part them.
- **Placeholders.** `except` may list any text, even one that isn't a usable id. So listing "-1"
  lets a sender's -1 give no link, where it would hold the message. "007", "+7" and " 7" aren't JSON
  numbers, so they only match texts.
- **Nulls.** A null clears a field, and competes like any other value, so a high-ranked null hides a
  low-ranked value. At one path it also hides whatever is at a later one, for a field, a link or a
  sequence number. A part that's missing is no news, and nor is one inside a null: `"address": null`
  doesn't clear a field that's read from `/address/city`.
- **Values.** They aren't converted between types, and numbers aren't rounded, though 1.50 is shown
  as 1.5. Half of a surrogate pair in a text is shown as U+FFFD. Two inboxes may give one field
  different types.
- **Event times.** They count to the nanosecond. A Unix time may have a fraction or be in quotes,
  and can't be negative or past the year 9999. None is judged by the server's clock, so seconds in a
  `unix_milliseconds` inbox are applied as 1970, and a time far in the future beats every later
  message of its rank unless `not_after` holds it. That's a fixed date, past which real messages
  are held too.
- **Sequence numbers.** They may repeat or have gaps. One that isn't in quotes counts by its value,
  so 10.0 and 1e1 are 10, and -0 is 0. In quotes, "007" is 7, and its zeros count toward the 18.
- **Replays.** From a replay's start, new messages are read by its mapping too. Replays of several
  inboxes take turns. A replay can remove a record, since an id only has one while some applied
  message gives it, and while it runs any record may be missing. So an export that overlaps a replay
  may miss records, even if it ran wholly between two pages and neither has `replaying`. That mark
  is never on a 404, `/record/sources`, `/record/links` or a page's items.
- **Cursors.** A `from` that isn't a cursor gets 400 from `/records`, and the first page of any
  other list. `/record/sources` also starts again if the record has gone from one id to several, or
  back, or if the cursor is from the release before sequence numbers. An export that began on a
  release that listed records by their first ids may repeat some.
- **Large records.** A record may have any number of ids, and reading it takes no longer as messages
  repeat its links. But one of over about 250,000 ids, or over about 2 million linked pairs, needn't
  be readable: it and its page of `/records` may time out or get 507, until a replay splits it. With
  the largest `limit`, a record's links or sources take at most ten times as long as the record,
  unless each id has dozens of values. Its sources then take longer, in step with their number.
