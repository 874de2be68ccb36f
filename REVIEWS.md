# Reviews

These describe the commits that they name. Their four bugs have since been fixed, and a record
that's read during a replay now says so. The owner settled their other questions as the program
behaved, and NOTES.md or README.md has each as a rule.

## 2027-01-07, of c79cf37

Tried on the built server, on 4 cores:
- 30 random histories against a separate model, with eight callers at once, repeats, ties, sequence
  numbers, links, ranks, the longest ids, small pages, and replays cut short by `kill -9`.
- Odd numbers, times, ids, headers and mappings, and 1 MiB bodies of nine shapes.
- The routes as a stranger, a sender and an analyst, a replaced token, and a second server on the
  same data.
- 30,000 messages saved by the build from before links, which was killed in a replay.
- Up to 200,000 messages, with and without a placeholder address. A full disk wasn't tried.

No value, source or link was wrong, and nobody got at what isn't theirs. The bugs are all in reading
joined records. In each, `event_time` is `/t` in `unix_seconds`, and a link at `/email` has the
namespace `email`.

### Bugs

**1. A record with a tenth of the allowed ids can't be read, and it stops `/records`.**
- Input: billing has the namespace `billing`, the email link, and 100 number fields, `f0` to `f99`.
  Post `{"id":"cN","t":700,"email":"none@example.com","f0":1,…,"f99":1}` for N from 0 to 24,999.
  Another inbox gives the unrelated customers `amy` and `zoe`.
- Right: the record of 25,001 ids, which is under 1 MB, and a list with all three records. NOTES.md
  and the ticket excuse only a record of over about 250,000 ids, and a mapping may have 100 fields.
- Seen: on an idle server, `/record?customer=billing:c5` gave 504 after 30 s, twice. The first page
  of `/records` gave 503 after 30 s, so there was no `next` to reach `zoe` by. With 10,000 ids the
  record took 12 s. With 20 fields, 100,000 ids took 20 s.

**2. Paging through `/records` silently misses a customer if a link arrives meanwhile.**
- Input: billing and support each have their own namespace, the email link and a text `status`.
  1. Billing posts `{"id":"c5","t":1,"status":"a"}`, and the same for c6. Support posts
     `{"id":"s1","t":1,"email":"z@example.com","status":"open"}`.
  2. Get `/records?limit=1`, which has billing:c5.
  3. Billing posts `{"id":"c1","t":2,"email":"z@example.com"}`.
  4. Follow `next` until it's null.
- Right: some page has support:s1, which had a record before, during and after the listing.
  README.md says that `/records` gives all of them, and NOTES.md only excuses a missing record
  during a replay.
- Seen: just billing:c5 and billing:c6, with no sign that the list was short. A fresh listing had
  all three. So an export that's made while senders are posting can leave out existing customers.

**3. With one large record, paging takes minutes, and four times as long for twice the data.**
- Input A: as in bug 1, but with one field, and 40,000 customers. Page through `/record/links`, and
  `/record/sources` for that field, with `limit=200`.
- Input B: support has the namespace `support`, one field, the email link, and a link at `/billing`
  in the namespace `billing`. Post `{"id":"sN","t":700,"billing":"cN","email":"uN@example.com",
  "status":"a"}` for 200,000 values of N, with none@example.com for every tenth. Page through
  `/records` with `limit=200`.
- Right: seconds, in step with the list's length. In A the whole record is read in 1.4 s, and 80,000
  separate records are listed in 7 s. In B the list takes 35 s once a replay has split the record.
  README.md's way to undo a placeholder's join starts by searching `/record/links`.
- Seen:

  | List | Half the data | All of it |
  |-|-|-|
  | A, `/record/links` | 35 s | 174 s |
  | A, `/record/sources` | 35 s | 206 s |
  | B, `/records` | 49 s | 213 s |

### For the owner to decide

Each of these was seen, and could hurt a user. README.md or NOTES.md allows all but the last.
- An unranked inbox with no namespace posted `{"id":"billing:c5","t":1,"email":"billing:c6"}`, and
  that merged two of billing's customers. Should any sender be able to join another's ids?
- One message dated in the year 9999 beats every later one of its rank. Only a `not_after` and a
  replay undo that, and its fixed date will one day hold real messages too.
- In one inbox and second, a message with no sequence number loses to number 0. This is the open
  question in NOTES.md.
- `"address": null` doesn't clear a field that's read from `/address/city`, so the record goes on
  showing an address that the sender has removed.
- A list of events is one message, which was held as `missing_customer` with a 201. No mapping can
  apply more than one of its events. A message over 1 MiB gets 413, and isn't in the holding area.
- A `from` that isn't a cursor gets the first page of `/held`, where `/records` gives 400. A client
  that damages its cursor can loop for ever.
- After `kill -9`, the data's journal was cut to half its size, as a bad copy might leave it. The
  server started with 2,512 of billing's 5,003 messages, and only logged that it had removed 389
  bytes. After a clean stop, it refused a journal that was cut short. This is the store library's
  recovery, but README.md doesn't say how to make a safe backup.

## 2027-01-07, a second review, of 3267e88

The code is the same as in the review above, so its three bugs are still open. This one tried what
that didn't, on the built server:
- Writes that the disk refuses (by a limit on file size, so still not a disk that's really full),
  SIGTERM while busy, a data folder that's replaced in use or reached by a link, and a table file
  that's damaged, cut short or missing. No acknowledged message was lost, and damage was refused.
- 65,500 messages from the build before sequence numbers, with kills in the upgrade, and going back.
  The answers were the same, and the two builds were about as fast.
- Reads after replays that remove every link or rename every id, with up to 150,000 messages.
  400,000 held messages, 100,000 tied ones for one customer, and 1,000 inboxes that all replay.
- Administrators who race to create, save and replay, 64 analysts beside four senders, senders that
  hang up, and a token that's replaced in mid-upload.
- 1 MiB bodies against 800 paths, and bodies of nearly that size with 128 MB of memory. 26,198 odd
  ids, each read back, and odd pointers, exponents, encodings and times before 1970.

It found one small bug.

### Bug

**4. `except` misses a number that's listed just as the sender spells it, so customers are joined.**
- Input: the mapping has a text `status`, `event_time` at `/t` in `unix_seconds`, and the link
  `{"paths":["/account"],"namespace":"account","except":["0.0","-1.0","9999999999999999999999"]}`.
  Post `{"id":"c1","t":1,"account":0.0,"status":"c1"}`, and the same for c2 with the status "c2".
  Post c3 with the account `-1.0`, and c4 with `9999999999999999999999`, both without quotes.
- Right: four separate records, with no links. NOTES.md says that "a number matches the text that
  spells it", and these are the spellings that an administrator sees in a message's `/body`.
- Seen: c1 and c2 are one record with `account:0`, so c2 shows c1's status, and nothing warns of it.
  c3 and c4 are held as `invalid_link`. Listing "0", "-1" and "9.999999999999999999999e+21" does
  work, but neither README.md nor NOTES.md says to.

### For the owner to decide

Each of these was seen, and could hurt a user. README.md or NOTES.md allows them all.
- Once a mapping has a link, a sender's change of format can miss the holding area. With `plan` read
  from `/plan`, `{"id":"m1","t":2,"email":"a@x","subscription":{"plan":"pro"}}` was applied for its
  link alone, and the record kept the old plan. Without the email it was held. Only `required`
  prevents that, and it also holds the events that rightly have no plan.
- The replay that adds `sequence` makes right records wrong while it runs, against the ticket's
  first rule. Of 141 customers who were rightly "active", 65 were "incomplete" in mid-replay, and
  nothing in `/record` says that it isn't final. All were right at the end.
- A null at the first path hides a value at the second. With the paths `/plan` and `/old_plan`,
  `"plan":null,"old_plan":"pro"` cleared the field. A link is dropped in the same way, with no sign.
- Ids aren't trimmed. "none@example.com " with a space got past `except`, and joined two customers.
- A time in seconds, in a `unix_milliseconds` inbox, is applied as January 1970. So the customer's
  newest message lost to an old one, and wasn't held. There's a `not_after`, but no lower limit.
- A high-ranked null hides a lower-ranked sender's value, however much newer that is.
- A gzipped message is acknowledged with a 201 and held as `not_json`. No mapping can apply it, and
  the sender has no reason to send it again.
- If a record gets its first link between two pages of `/record/sources`, the list starts again
  without saying so. Three values were listed as v3, v2, v3, v2 and so on.
