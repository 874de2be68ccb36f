# Notes

## Open questions about the spec

- **When does a fixed mapping take effect?** If it applied at once to new messages only, a record
  would depend on whether a message arrived before the fix or after it. So saving a mapping changes
  nothing, and a replay is what switches an inbox to it, for old and new messages alike.
- **What makes two messages the same?** Their inbox and their content, and not an event id that the
  sender gives. Otherwise, of two different messages with one id, the first to arrive would win.
- **What about an event time far in the future?** It wins over every later message from a sender of
  the same rank, and inboxes that aren't ranked all share one. Judging it by the server's clock
  would make records depend on when it arrived, so it's applied, unless the mapping has a
  `not_after`. That's a fixed date, past which real messages are held too. The alternative is to let
  an administrator hold one message by hand.
- **Does null mean "cleared" or "no news"?** Cleared. It competes like any other value, so a
  high-ranked null hides a low-ranked value. A part that's missing is no news, and so is one inside
  a null: `"address": null` doesn't clear a field that's read from `/address/city`.
- **Is a message ever erased?** The spec gives no retention period and no way to delete a customer,
  and replay needs the history, so every message is kept.
- **Should a sender have a quota?** It has none, so one can fill the disk, and then every sender
  gets 507. A quota would turn away real messages, and the spec gives no size for one.
- **Must it take senders that can't post one JSON event with a bearer token?** A provider's own
  signature doesn't sign it in. A form or a gzipped body is held as `not_json`, and a list of events
  is one message, so no mapping can apply all of them. The bytes are kept for a later release.
- **May an analyst see a record halfway through a replay?** Today it may mix values from both
  mappings, or be missing, and only `left_to_replay` says that it isn't final. The alternative is to
  keep both readings of each message, and switch when the replay ends.

## Rules that must always hold

1. The same messages give the same records, in whatever order they arrive and however often.
2. Each field has the value from the highest-ranked sender, then the latest event time, with a fixed
   tiebreak.
3. A message that was accepted is never lost or altered. It's either applied, or held with a reason,
   and a held message fills no field.
4. Every value in a record names the message that supplied it.
5. After a replay, the records are what they'd be if the inbox had always had that mapping.
6. A sender can only post to its own inbox, only analysts and administrators can read, and only
   administrators can change inboxes, mappings and ranks.

## Other rules

- An inbox's or a field's name is 1 to 64 lower-case letters, digits, `_` or `-`. An inbox can't be
  renamed or removed.
- Senders have to share a customer id, such as an account number or an email address. Nothing links
  two different ids.
- A customer id is at most 256 bytes, isn't blank, and has no ASCII control character or U+FFFD.
  42 and "42" are the same customer. An id that's negative or has over 21 digits has to be in
  quotes.
- Two JSON bodies are the same message if they differ only in spacing, the order of names, or how a
  string or a number is spelled. The first to arrive is the body that's kept. Any other body is
  compared byte for byte, and an `Idempotency-Key` on a message is ignored.
- JSON that repeats a name in an object, or is over 100 levels deep, is held as `not_json`.
- A message is applied whole or held whole. It's held if it fills no field, or if its values come to
  over 64 KiB of JSON.
- If several reasons are true of a message, it's given the first: about the customer, the event
  time, and then each field in the mapping's order.
- Values aren't converted between types, and numbers aren't rounded, though 1.50 is shown as 1.5.
  Half of a surrogate pair in a text is shown as U+FFFD. Nothing makes two inboxes give a field the
  same type.
- Event times count to the nanosecond. A Unix time may have a fraction or be in quotes, and can't be
  negative or past the year 9999.
- During a replay, new messages are read by the new mapping. Replays of several inboxes take turns.
- Each replay reads all of the inbox's messages, even if it names the version in use. An upgrade
  reads none, so after one that changes how messages are read, replay each inbox.
- A record is sent whole. One with about 200 MB of values gets 507, as does its page of `/records`.
- A customer has a record only while some applied message names them, so a replay can remove one.
- A message over 1 MiB is refused with 413, and isn't held. Senders have no quota. If the disk is
  full, a new message is refused with 507.
- A request that saves a mapping or a field's ranks may be up to 2 MiB. Any valid mapping fits.
