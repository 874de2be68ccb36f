# Custom Webhook Inboxes

This is an HTTP service that turns other systems' webhook messages into one shared record for each
customer. Billing, support and signup systems all announce changes in their own shapes, sometimes
late or twice, and the records come out the same in whatever order the messages arrive.

It has three kinds of user:
- An **administrator** creates an *inbox* for each sender, gives it a *mapping* that says which
  parts of its messages fill which fields, and *ranks* the senders for each field.
- A **sender** posts messages to its own inbox. One that doesn't fit the mapping is *held*, with the
  reason. Once the mapping is fixed, a *replay* reads the inbox's history again.
- An **analyst** reads the records, and can see which message supplied every value.

A second id in a message, such as an email address, can *link* the senders' ids into one record.

## Running it

These commands need bash, openssl and curl 7.82 or later. The first ones build and start the server,
and wait until it's ready:

    stet build
    export ADMIN=$(openssl rand -hex 16) ANALYST=$(openssl rand -hex 16)
    export ADMIN_TOKENS=ada:$ADMIN ANALYST_TOKENS=ann:$ANALYST
    tmp/main 2>> server.log & SERVER=$!
    curl -s --retry 10 --retry-connrefused 127.0.0.1:8080/healthz

`ADMIN_TOKENS` and the optional `ANALYST_TOKENS` are comma-separated `name:token` pairs. The server
listens on `HOST` and `PORT` (127.0.0.1:8080), and keeps its data in the folder `DATA` (data/). If
it's reached by a domain name, list that in `HOSTS`.

Create an inbox, whose reply has the sender's token, and rank it for a field:

    call() { curl -s "127.0.0.1:8080$2" -H "Authorization: Bearer $1" "${@:3}"; echo; }
    BILLING=$(call $ADMIN /inboxes --json '{"name": "billing", "mapping": {
      "customer": {"paths": ["/customer/id"]},
      "event_time": {"paths": ["/created"], "format": "unix_seconds"},
      "fields": {"email": {"paths": ["/email"], "type": "text"}}}}' | sed 's/.*"token":"//; s/".*//')
    call $ADMIN /rankings/email -X PUT --json '{"ranks": {"billing": 10}}'

This message has its email somewhere else, so it's held as `no_fields`:

    call $BILLING /inboxes/billing/messages --json \
      '{"created": 1700000000, "customer": {"id": "c1", "email": "zoe@example.com"}}'
    call $ANALYST /held

Fix the mapping, replay the history, and read the record:

    call $ADMIN /inboxes/billing/mappings --json '{
      "customer": {"paths": ["/customer/id"]},
      "event_time": {"paths": ["/created"], "format": "unix_seconds"},
      "fields": {"email": {"paths": ["/customer/email", "/email"], "type": "text"}}}'
    call $ADMIN /inboxes/billing/replay --json '{"version": 2}'
    sleep 1; call $ANALYST '/record?customer=c1'

The record now has the email, and names the message that it came from:

```json
{"customer":"c1","ids":["c1"],"fields":{"email":{"value":"zoe@example.com","inbox":"billing",
"message":"6887f6f6ecf4928f2945fb3d2b8ccccc6c61418463b4dbde60c2c45782d56880",
"event_time":"2023-11-14T22:13:20Z","rank":10,"mapping_version":2}}}
```

To stop the server, run `kill $SERVER`.

## Copying the data

**Only copy the data while the server is stopped.** A copy of a running server's folder can catch
its journal cut short. That looks like a crash, so the copy opens without complaint, and is missing
messages. To make a safe copy, stop the server with SIGTERM, wait for it to exit, copy the whole
folder, and start it again:

    kill $SERVER && wait $SERVER && cp -a data "../data-$(date +%F-%H%M%S)"
    tmp/main 2>> server.log & SERVER=$!

Senders can't post meanwhile, so they have to retry. To restore a copy, stop the server, put the
copy in the folder's place, and start it. Whatever was saved after the copy is then gone.

## Upgrading

Copy the data first, since the earlier release may refuse it once the new one has saved a mapping or
a message. The first start on data from before links or sequence numbers goes through the messages
to build the new indexes. An upgrade doesn't read any message again, so after one that changes how
messages are read, replay each inbox.

## Routes

An administrator may also do all that an analyst may.

| Who | Route | What it does |
|-|-|-|
| Sender | `POST /inboxes/:inbox/messages` | Takes any body of up to 1 MiB. It's 201 if new and 200 if a repeat, whether applied or held |
| Administrator | `POST /inboxes` | Creates an inbox from `name` and `mapping`, and shows its token once |
| | `POST /inboxes/:inbox/token` | Replaces the sender's token |
| | `POST /inboxes/:inbox/mappings` | Saves a mapping as the next `version`, which changes nothing until a replay |
| | `POST /inboxes/:inbox/replay` | Switches to `version`, even an older one or the one in use, and reads the whole history again in the background |
| | `PUT /rankings/:field` | Sets the `ranks` of inboxes for a field, which apply at once |
| Analyst | `GET /record?customer=ID` | One record, by any of its ids, with the message behind each value. Percent-encode the id |
| | `GET /record/sources?customer=ID&field=NAME` | Every value that the field was offered, for any of the record's ids |
| | `GET /record/links?customer=ID` | The record's pairs of `customer` and `linked` id, each with the `inbox` and `message` that last gave it |
| | `GET /records`, `GET /rankings` | Every record, and every field's ranks |
| | `GET /held`, `GET /held?inbox=NAME` | The holding area, with each message's reason |
| | `GET /inboxes`, `GET /inboxes/:inbox` | Versions and counts. A replay is done when `left_to_replay` is 0 |
| | `GET /inboxes/:inbox/mappings/:version` | A saved mapping |
| | `GET /inboxes/:inbox/messages` | The history, newest first |
| | `GET /inboxes/:inbox/messages/:id` | What was read from a message. Add `/body` for its bytes, or `/preview/:version` for what another mapping would read |
| Anyone | `GET /healthz` | Whether the server is ready |

An error is `{"error": code, "message": …}`.

### Lists

A list is `{"items": […], "next": …}`. Pass `next` as `?from=` to get the next page, and `?limit=`
to ask for up to 200 items. A page of any list may be short, and one of `/records` may even be
empty, as the first few are when many ids are linked. So go on until `next` is null.

`/records` goes in order of each record's last id. Unless a replay runs meanwhile, every id that had
a record when the first page was read is in some listed record, whatever senders post. A record that
gains ids meanwhile may come again, so keep the later one. Any other comes once.

### Reading during a replay

While any inbox has messages left to replay, a record from `/record` has `"replaying":true`, and so
does a page of `/records`, beside `next`. A record may then mix two mappings, and match neither.
The mark and the values are from the same moment. At any other time, the mark is left out.

## Mappings and ranks

Each part of a mapping has 1 to 8 `paths`. They're JSON Pointers, and the first that the message has
is read, so one mapping can cover a sender's old and new formats.

- `customer` is a text or a whole number. With `"lowercase": true`, A to Z are lowered. With a
  `namespace`, which is spelled like an inbox's name, the id `c1` becomes `billing:c1`.
- `links` is optional, and lists up to 8 other ids of that customer. Each has `paths`, and may have
  `lowercase` and `namespace` too. Its `except` lists up to 100 placeholder ids, as texts without
  the namespace, and `lowercase` applies to them. A number in a message matches any JSON spelling of
  its value there, so "0.0" covers 0 and -0e1. A text only matches the same text.
- `event_time` has a `format` of `rfc3339`, `unix_seconds` or `unix_milliseconds`. If `not_after` is
  given, as an RFC 3339 time, a message from later than that is held.
- `sequence` is optional, and is the sender's own number for an event: a whole number of 0 or more
  with up to 18 digits, or a text of 1 to 18 digits. A message's `update` shows it as a number. If
  it's missing or null, the message has no number. Anything else holds the message.
- `fields` has 1 to 100 fields. Each has a `type` of `text`, `number`, `boolean` or `json` (any
  value). With `"required": true`, a message where it's missing or null is held.

A held message's `reason` has a `detail` and one of these codes: `not_json`, `missing_customer`,
`invalid_customer`, `missing_event_time`, `invalid_event_time`, `invalid_sequence`, `invalid_link`,
`missing_field`, `wrong_type`, `too_large` or `no_fields`.

A rank is 0 to 1,000,000, and an inbox that isn't ranked has 0. The highest rank wins, then the
latest event time, then the inbox whose name sorts last, then that inbox's highest sequence number,
then the message whose id sorts last. A message with no number comes below one that has a number.

If a sender's times are whole seconds, give its mapping `"sequence": {"paths": ["/seq"]}`, so that
events from the same second count in the order that it numbered them. Then replay the inbox by that
version, to put its history right. `/record/sources` and `/record/links` follow the numbers too.

## Linking ids

Give each sender's own ids a namespace, so that support's 42 isn't taken for signup's. Then link the
ids that they have in common, in one namespace:

    "customer": {"paths": ["/id"], "namespace": "billing"},
    "links": [{"paths": ["/email"], "namespace": "email", "lowercase": true,
               "except": ["none@example.com"]}]

An applied message joins its customer's id to each of its links, which its `update` lists. A part
gives no link if it's missing, null, blank, in `except` or the customer's own id. Anything else that
isn't a usable id holds the message as `invalid_link`.

**Once a mapping has a link, a change of format can miss the holding area.** A message that gives a
link is applied even if it fills no field. So if a sender moves its fields, its messages are applied
for their links alone, the record keeps its old values, and nothing is held. Only `required` holds
such a message, so put `"required": true` on a field that every one of the sender's events has.

Ids that are joined, directly or through others, have one record. Its `ids` are sorted by bytes, and
its `customer` is the first, so that can change when a link arrives. Each field is chosen from the
messages of all of them, and `fields` may be empty.

**A shared or reused address joins two people.** A family's address, one that's passed to a new
employee, or a placeholder such as none@example.com makes one record of everyone who has it, with
their values mixed. Links don't expire, and even the lowest-ranked sender's count. To undo a join:

1. Find the address in `/record/links`, with `limit=1000000`, and the inboxes that gave it.
2. Save each one's mapping with the address in that link's `except`, or without the link.
3. Replay each by its new version. The record splits, and each value goes with its own message's id.

`/record/links` only names the inbox that last gave a pair, so look again after the replays.

## Large records

A record's ids are found each time that it's read, so that takes longer the more it has. On a small
machine, 40,000 ids with one field each took 2 s, and 250,000 took 15 s, or 90 s with eight
placeholders each. A request times out after 3 minutes.

Each page of `/record/links` and `/record/sources` has to find the ids again, so those two take a
`limit` of up to 1,000,000. A page ordinarily ends at about 1 MiB, but with a `limit` past 200 it
may be about 100 MiB. The sources of a record that has just one id always come in the smaller pages.

**A record that's too large has no `fields`.** `/record` and `/records` then give its `customer` and
`ids`, with `"too_large":true`. Its links and sources can still be listed. It's too large if either
of these is so:
- Its ids have over 1,250,000 fields between them, counting an id's field once for each inbox that
  fills it, however many messages do. So 12,500 ids with 100 fields each from one inbox just fit.
- Its values come to over 100,000,000 bytes, counting each one's JSON and 200 bytes more.

## What's proved and what's tested

A proof covers every input, and a test covers the ones that it tries. To run them all, use
`stet prove --thorough`, and then `stet test --thorough --scripts`.

### Proved

**Reading a message** (src/reading.stet, against the rules in src/fitting.stet)
- A message that fits its mapping is applied. It gives the customer, the event time, the sequence
  number, the values and the links that are at the mapping's paths, and no others. The links are
  sorted, and each is there once.
- Any other message is held, and its reason's `code` is true of it.
- The claims share some code with what they check, so that's only tested: parsing, normalizing and
  writing JSON, following one pointer, reading a time, and telling which number a text in `except`
  spells. So is a reason's `detail`, and which reason is given when several are true.

**What's saved,** by every route and replay (src/state.stet)
- Every saved message has an outcome: the update that it gives, or the reason that it's held. That's
  what its saved body says, by the mapping that was in use when it arrived or was last replayed.
- Its id is worked out from just its inbox and that body. That repeats get the same id, and that
  different messages don't, is only tested.
- A message's body and its time of arrival are never altered or removed, and nor is a saved mapping.
- An inbox is never removed, and only ever switches to a saved mapping. That the mappings, the ranks
  and the version in use are the ones that an administrator sent is only tested.
- These cover what this release saves, whatever an earlier one left. A message that an earlier one
  read keeps its outcome until its inbox is replayed. The proofs assume that the store keeps rows as
  it says.

**Receiving** (src/messages.stet)
- A new message is saved with the bytes that it came with, and a repeat changes nothing. The receipt
  says which it was, and gives the saved status and reason.
- A message in another inbox makes no difference to that receipt.
- These are about the function that the route calls. That the route passes it the request's body and
  sends its receipt is only tested.

**A record,** as `/record` finds it (src/records.stet, src/joins.stet, src/candidates.stet,
src/precedence.stet and src/provenance.stet)
- An id has a record just if an applied message fills a field for it, or links it to another id.
- The record's `ids` are that id and just those that applied messages link to it, directly or
  through others. They're sorted, each is there once, and `customer` is the first. No id is in two
  records, and one that no message links is alone.
- It has either `fields` or `too_large`. Which of the two it has is only tested.
- `fields` has each field that an applied message fills for one of those ids, and no others.
- Each field names the message that wins, of all that fill it for those ids: by rank, then event
  time, then the tiebreak. It shows that message's value, event time, rank and mapping version.
- The winner never undoes a higher-numbered message for that field that has the same inbox and event
  time. A sequence number never overrules a rank or an event time.
- Arrival order makes no difference. Two servers that have the same ranks, and have read the same
  messages by the same mappings, show the same ids, whichever of the record's ids is asked
  for. If both give `fields`, they show the same values and winning messages.
- These go by the saved outcomes, so until a replay ends, a record may mix two mappings. They don't
  cover how long a read takes.
- Three lookups on disk are only tested, and the proofs assume that they're right: finding a field's
  latest message from each inbox, finding all of an id's messages, and finding an id's links.
  Writing the record as JSON is only tested too.

### Checked on every change, as the server runs

- Only an administrator changes inboxes, mappings and ranks, and only an inbox's own sender adds to
  its history.
- An inbox can't switch mappings without a replay, and a replay can't end with a message unread.

### Only tested

- The whole server is compared with a plain model, under shuffled, repeated, respelled and flawed
  messages, new ranks, crashes, and replays that change the customer, the event time, the sequence
  number, the links or the fields. That compares receipts, histories, previews, records, their
  links, each field's sources, and which messages are held and why. Which items a list has, their
  order and its pages aren't proved, and nor is anything in `/record/links`.
- `/records` has each record once if nothing changes between its pages, and misses no id if messages
  arrive between them.
- The indexes' answers are compared with a search of a plain list, and checked on the built server's
  files.
- A replay finishes, even if the clock is set back, and it reads every message again even by the
  version in use.
- A record or a page has `replaying` just while some inbox has messages left to replay.
- Acknowledged messages and replays survive simulated crashes, power failures and disk faults.
- Only the right callers can sign in and read. No reply tells a sender what another has sent, or an
  analyst anything about a sender's token.
- Rows from before links or sequence numbers still open, and give the same records.
- The built server takes the largest mapping and messages, and lists all of the links and sources of
  a record of 40,001 ids. It answers each read within 2 seconds for a record of 5,001 ids, and for
  one with 2,000 numbered messages from the same second.
- A large record answers, its links and sources take at most ten times as long, and it doesn't make
  `/records` much slower. The scripts in slow/ time those at full size. They take about 20 minutes,
  so run them by hand: `stet build && slow/run`.

## Finding your way in the code

Each .stet file in src/ begins by saying what it's for, and x.tests has the tests of x.stet.
- messages.stet receives a message, reading.stet reads it, and state.stet says how it's saved.
- records.stet works out a record, from the ids that joins.stet finds and the messages that
  candidates.stet finds. exporting.stet, sources.stet and links.stet have the three lists.
- fitting.stet, the other spec functions and model.tests are there to check the code, so keep them
  apart from it, however alike they look.
- The tests share helpers.tests, test_mappings.tests and test_messages.tests. The scripts in test/
  and slow/ run the built server, and share test/built.stet.

NOTES.md has the rules that must always hold, and the finer ones that this page leaves out.
