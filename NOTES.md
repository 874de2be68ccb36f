# Notes

## Open questions about the spec

There are none.

## Rules that must always hold

1. The same messages give the same records, in whatever order they arrive and however often.
2. Each field has the value from the highest-ranked sender, then the latest event time, with a fixed
   tiebreak. Within one inbox, that starts with the sequence number.
3. A message that was accepted is never lost or altered. It's either applied, or held with a reason,
   and a held message fills no field and links nothing.
4. Every value in a record names the message that supplied it.
5. After a replay, the records and their joins are what they'd be if the inbox had always had that
   mapping.
6. A sender can only post to its own inbox, only analysts and administrators can read, and only
   administrators can change inboxes, mappings and ranks. A receipt tells a sender nothing of what
   others have sent.
7. Two ids share a record exactly when applied messages link them, directly or through other ids, in
   whatever order the messages arrived.
8. Every id that an applied message gives is in exactly one record, and each field that's shown
   there has the winning value among all of that record's messages.
9. An event never undoes a higher-numbered one that has the same inbox and event time.
10. A sequence number never overrules a rank or an event time, and numbers from different inboxes
    are never compared.
11. A number that `except` lists never links or holds a message, however either is spelled.
12. A record that's given without `replaying` never comes from a half-replayed history.
13. Unless a replay runs, paging through `/records` misses no customer who was there at the start,
    whatever senders post meanwhile.

## Other rules

- An inbox's or a field's name is 1 to 64 lower-case letters, digits, `_` or `-`. An inbox can't be
  renamed or removed.
- A usable id, a customer's or a link's, is at most 256 bytes before its namespace, isn't blank, and
  has no ASCII control character or U+FFFD. 42 and "42" are the same id. One that's negative or has
  over 21 digits has to be in quotes.
- Ids are the same when their whole texts are, so "billing:c1" from an inbox with no namespace is c1
  in the namespace `billing`. Any sender with no namespace can so fill or join another's ids.
- Ids aren't trimmed, so "none@example.com " with a space is another id, which `except` has to list
  too.
- Ids are joined from the moment that the message is acknowledged. Ranks and event times don't
  affect that, and a link doesn't expire, even if a later message has another one or a null.
- `except` may list any text, even one that isn't a usable id. So listing "-1" lets a sender's -1
  give no link, where it would hold the message. "007", "+7" and " 7" aren't JSON numbers, so they
  only match texts. A message that gives nothing but a placeholder is still held as `no_fields`.
- A record may have any number of ids, and reading it takes no longer as messages repeat its links.
- With the largest `limit`, a large record's links or sources take at most ten times as long as the
  record. A history with dozens of values for each id takes longer, in step with its length.
- A record of over about 250,000 ids, or over about 2 million linked pairs, needn't be readable. It
  and its page of `/records` may time out or get 507, until a replay splits it.
- What makes two messages the same is their inbox and their content, and not an event id that the
  sender gives.
- Two JSON bodies are the same message if they differ only in spacing, the order of names, or how a
  string or a number is spelled. The first to arrive is the body that's kept. Any other body is
  compared byte for byte, and an `Idempotency-Key` on a message is ignored.
- JSON that repeats a name in an object, or is over 100 levels deep, is held as `not_json`.
- A message is applied whole or held whole. It's held if it neither fills a field nor gives a link,
  or if its values come to over 64 KiB of JSON.
- A message that gives a link is applied even if all of its fields have moved, so the record keeps
  its old values and nothing is held. Only `required` prevents that.
- If several reasons are true of a message, it's given the first: about the customer, the event
  time, the sequence number, each link, and then each field, in the mapping's order.
- A null clears a field. It competes like any other value, so a high-ranked null hides a low-ranked
  value. A part that's missing is no news, and so is one inside a null: `"address": null` doesn't
  clear a field that's read from `/address/city`.
- A null at one path hides whatever is at a later one, for a field, a link or a sequence number.
- Values aren't converted between types, and numbers aren't rounded, though 1.50 is shown as 1.5.
  Half of a surrogate pair in a text is shown as U+FFFD. Nothing makes two inboxes give a field the
  same type.
- Event times count to the nanosecond. A Unix time may have a fraction or be in quotes, and can't be
  negative or past the year 9999.
- An event time isn't judged by the server's clock. One far in the future wins over every later
  message from a sender of the same rank, unless the mapping's `not_after` holds it. That's a fixed
  date, past which real messages are held too. Nobody can hold a message by hand.
- An event time has no lower limit, so seconds in a `unix_milliseconds` inbox are applied as 1970.
- A message with no sequence number loses to a numbered one of the same inbox and event time, even
  to 0.
- A sequence number that isn't in quotes counts by its value, so 10.0 and 1e1 are 10, and -0 is 0.
  One in quotes has only the digits 0 to 9. "007" is 7, and its zeros count toward the 18.
- Messages that share a sequence number aren't repeats, and a gap in the numbers holds nothing up.
- Saving a mapping changes nothing. A replay switches the inbox to it, for old and new messages
  alike.
- During a replay, new messages are read by the new mapping. Replays of several inboxes take turns.
- A record that's read during a replay may mix values and joins from both mappings, or be missing.
  A 404, `/record/sources` and `/record/links` don't have `replaying`, and nor do a page's items.
- Each replay reads all of the inbox's messages, even if it names the version in use. An upgrade
  reads none, so after one that changes how messages are read, replay each inbox.
- A page of any list may end early, so a list has only ended when `next` is null.
- An export that overlaps a replay may miss records, even if the replay ran wholly between two pages
  and none has `replaying`. One that began on the release before this order may repeat some.
- A `from` that isn't a cursor gets 400 from `/records`, and the first page of any other list.
  `/record/sources` also starts again if the record has gone from one id to several, or back, or if
  the cursor is from the release before sequence numbers.
- An id has a record only while some applied message gives it, so a replay can remove one.
- Every message is kept for good, and there's no way to erase one or a customer.
- After a crash, a journal that has been cut short opens with the messages that it still has. So
  copying a running server's data folder isn't a safe backup.
- A sender posts one JSON event with its bearer token, and a provider's own signature doesn't sign
  it in. A form or a gzipped body is held as `not_json`, and a list of events is one message.
- A message over 1 MiB is refused with 413, and isn't held. Senders have no quota, so one can fill
  the disk, and then every sender's new messages are refused with 507.
- A request that saves a mapping or a field's ranks may be up to 2 MiB. Any valid mapping fits, if
  what it has in `except` are usable ids.
