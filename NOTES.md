# Notes

## Open questions about the spec

- **When does a fixed mapping take effect?** If it applied at once to new messages only, a record
  would depend on whether a message arrived before the fix or after it. So saving a mapping changes
  nothing, and a replay is what switches an inbox to it, for old and new messages alike.
- **What makes two messages the same?** Their inbox and their content, and not an event id that the
  sender gives. Otherwise, of two different messages with one id, the first to arrive would win.
- **What about an event time far in the future?** It wins over that sender's later messages. Judging
  it by the server's clock would make records depend on when it arrived, so it's applied, unless the
  mapping has a `not_after`.
- **Does null mean "cleared" or "no news"?** Cleared. It competes like any other value, so a
  high-ranked null hides a low-ranked value. A part that's missing is no news.
- **Is a message ever erased?** The spec gives no retention period and no way to delete a customer,
  and replay needs the history, so every message is kept.

## Rules that must always hold

1. The same messages give the same records, in whatever order they arrive and however often.
2. Each field has the value from the highest-ranked sender, then the latest event time, with a fixed
   tiebreak.
3. A message that was accepted is never lost or altered. It's either applied, or held with a reason,
   and a held message fills no field.
4. Every value in a record names the message that supplied it.
5. After a replay, the records are what they'd be if the inbox had always had that mapping.
6. A sender can only post to its own inbox, only analysts and administrators can read, and only
   administrators can change inboxes, mappings and ranks.
