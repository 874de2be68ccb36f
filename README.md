# Custom Webhook Inboxes

An HTTP service that maps other systems' webhook messages into one shared record per customer. An
administrator creates an inbox for each sender, says which parts of its messages fill which fields,
and ranks the senders for each field. Messages that don't fit are held, and the history can be
replayed once the mapping is fixed. Analysts can see which message supplied every value.

## Running it

    stet build
    export ADMIN=$(openssl rand -hex 16) ANALYST=$(openssl rand -hex 16)
    ADMIN_TOKENS=ada:$ADMIN ANALYST_TOKENS=ann:$ANALYST tmp/main &

`ADMIN_TOKENS` and the optional `ANALYST_TOKENS` are comma-separated `name:token` pairs. It listens
on `HOST` and `PORT` (127.0.0.1:8080), and keeps its data in the folder `DATA` (data/). If it's
reached by a domain name, list that in `HOSTS`.

Create an inbox, whose reply has the sender's token, and rank it for a field:

    call() { curl -s "127.0.0.1:8080$2" -H "Authorization: Bearer $1" "${@:3}"; echo; }
    BILLING=$(call $ADMIN /inboxes --json '{"name": "billing", "mapping": {
      "customer": {"paths": ["/customer/id"]},
      "event_time": {"paths": ["/created"], "format": "unix_seconds"},
      "fields": {"email": {"paths": ["/email"], "type": "text"}}}}' | sed 's/.*"token":"//; s/".*//')
    call $ADMIN /rankings/email -X PUT --json '{"ranks": {"billing": 10}}'

This message has its email somewhere else, so it's held:

    call $BILLING /inboxes/billing/messages --json \
      '{"created": 1700000000, "customer": {"id": "c1", "email": "zoe@example.com"}}'
    call $ANALYST /held

Fix the mapping, replay the history, and read the record:

    call $ADMIN /inboxes/billing/mappings --json '{
      "customer": {"paths": ["/customer/id"]},
      "event_time": {"paths": ["/created"], "format": "unix_seconds"},
      "fields": {"email": {"paths": ["/customer/email", "/email"], "type": "text"}}}'
    call $ADMIN /inboxes/billing/replay --json '{"version": 2}'
    sleep 1; call $ANALYST '/record?customer=c1'

## Routes

An administrator may also do all that an analyst may.

| Who | Route | What it does |
|-|-|-|
| Sender | `POST /inboxes/:inbox/messages` | Takes any body of up to 1 MiB. It's 201 if new and 200 if a repeat, whether applied or held |
| Administrator | `POST /inboxes` | Creates an inbox from `name` and `mapping`, and shows its token once |
| | `POST /inboxes/:inbox/token` | Replaces the sender's token |
| | `POST /inboxes/:inbox/mappings` | Saves a mapping as the next `version`, without using it yet |
| | `POST /inboxes/:inbox/replay` | Switches to `version`, even an older one or the one in use, and reads the whole history again in the background |
| | `PUT /rankings/:field` | Sets the `ranks` of inboxes for a field, which apply at once |
| Analyst | `GET /record?customer=ID` | One record, with the message behind each value. Percent-encode the id |
| | `GET /record/sources?customer=ID&field=NAME` | Every value that the field was offered |
| | `GET /records`, `GET /rankings` | All of them |
| | `GET /held`, `GET /held?inbox=NAME` | The holding area, with each message's reason |
| | `GET /inboxes`, `GET /inboxes/:inbox` | Versions and counts. A replay is done when `left_to_replay` is 0 |
| | `GET /inboxes/:inbox/mappings/:version` | A saved mapping |
| | `GET /inboxes/:inbox/messages` | The history, newest first |
| | `GET /inboxes/:inbox/messages/:id` | What was read from a message. Add `/body` for its bytes, or `/preview/:version` for what another mapping would read |
| Anyone | `GET /healthz` | Whether the server is ready |

A list is `{"items": […], "next": …}`. Pass `next` as `?from=` for the next page, and `?limit=` for
up to 200 items. An error is `{"error": code, "message": …}`.

## Mappings and ranks

Each part of a mapping has 1 to 8 `paths`. They're JSON Pointers, and the first that the message has
is read, so one mapping can cover a sender's old and new formats.

- `customer` is a text or a whole number. With `"lowercase": true`, A to Z are lowered.
- `event_time` has a `format` of `rfc3339`, `unix_seconds` or `unix_milliseconds`. If `not_after` is
  given, as an RFC 3339 time, a message from later than that is held.
- `fields` has 1 to 100 fields. Each has a `type` of `text`, `number`, `boolean` or `json` (any
  value). With `"required": true`, a message where it's missing or null is held.

A held message's `reason` has a `detail` and one of these codes: `not_json`, `missing_customer`,
`invalid_customer`, `missing_event_time`, `invalid_event_time`, `missing_field`, `wrong_type`,
`too_large` or `no_fields`.

A rank is 0 to 1,000,000, and an inbox that isn't ranked has 0. The highest rank wins, then the
latest event time, then the inbox whose name sorts last, then the message whose id sorts last.

## What's proved and what's tested

### Proved

**Reading a message** (src/reading.stet, against the rules in src/fitting.stet)
- A message that fits its mapping is applied. It gives the customer, the event time and the values
  that are at the mapping's paths, and no other values.
- Any other message is held, and its reason's `code` is true of it.
- The claims share some code with what they check, so that's only tested: parsing, normalizing and
  writing JSON, following one pointer, and reading a time. So is a reason's `detail`.

**What's saved,** by every route and replay (src/state.stet)
- A message's outcome is what its version of the mapping reads from its saved body. When the outcome
  is saved, that's the version in use.
- Its id is the one that `id_in` gives for its inbox and that body. That different messages get
  different ids, so that none is taken for a repeat, is only tested.
- Every saved message has an outcome. Its body and its time of arrival are never altered or removed,
  and nor is a saved mapping.
- An inbox is never removed, and only ever switches to a saved mapping.
- These cover what this release saves, whatever an earlier one left. A message that an earlier one
  read keeps its outcome until its inbox is replayed. The proofs assume that the store keeps rows as
  it says.

**Receiving** (src/messages.stet)
- A new message is saved with the bytes that it came with, and a repeat changes nothing. The receipt
  says which it was, and gives the saved status and reason.
- A message in another inbox makes no difference to that receipt.
- These are about the function that the route calls. That the route passes it the request's body and
  sends its receipt is only tested, and so is which bodies share an id.

**A record** (src/records.stet, src/candidates.stet and src/precedence.stet)
- It has each field that an applied message fills for that customer, and no others.
- Each field names the message that's first, of all those saved, by that field's ranks, the event
  time and the tiebreak. It shows that message's value, event time, rank and mapping version.
- Two servers that have read the same messages alike, and have the same ranks, show the same values
  and sources, whenever those messages came.
- All three take it as given that `last_fill`, this program's lookup of a field's latest message, is
  right, since a proof can't see into an index on disk. The keys that go into the index are proved,
  and the lookup is only tested. The proofs end at the record, before a route writes it as JSON.

### Checked on every change, as the server runs

- Only an administrator changes inboxes, mappings and ranks, and only an inbox's own sender adds to
  its history.
- An inbox can't switch mappings without a replay, and a replay can't end with a message unread.

### Only tested

- The whole server is compared with a plain model, under shuffled, repeated, respelled and flawed
  messages, new ranks, crashes, and replays that change the customer, the event time or the fields.
  That compares receipts, histories, previews, records, each field's sources, and which messages are
  held and why. Which items a list has, their order and its pages aren't proved.
- The index's answers, against a search of a plain list, and on the built server's files.
- That a replay finishes, even if the clock is set back, and that it reads every message again even
  by the version in use.
- That acknowledged messages and replays survive crashes, power failures and disk faults, in
  simulation.
- Signing in, and who may read. That no reply tells a sender what another has sent, or an analyst
  anything about a sender's token.
- The largest mapping and messages, on the built server.
