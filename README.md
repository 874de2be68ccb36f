# Custom Webhook Inboxes

An HTTP service that maps other systems' webhook messages into one shared record per customer. An
administrator creates an inbox for each sender, says which parts of its messages fill which fields,
and ranks the senders for each field. Messages that don't fit are held, and the history can be
replayed once the mapping is fixed. Analysts can see which message supplied every value.

## Running it

    stet build
    export ADMIN=$(openssl rand -hex 16) ANALYST=$(openssl rand -hex 16)
    ADMIN_TOKENS=ada:$ADMIN ANALYST_TOKENS=ann:$ANALYST tmp/main &

`ADMIN_TOKENS` and the optional `ANALYST_TOKENS` are comma-separated `name:token` pairs. It listens
on `HOST` and `PORT` (127.0.0.1:8080), and keeps its data in the folder `DATA` (data/). If it's
reached by a domain name, list that in `HOSTS`.

Create an inbox, whose reply has the sender's token, and rank it for a field:

    call() { curl -s "127.0.0.1:8080$2" -H "Authorization: Bearer $1" "${@:3}"; echo; }
    BILLING=$(call $ADMIN /inboxes --json '{"name": "billing", "mapping": {
      "customer": {"paths": ["/customer/id"]},
      "event_time": {"paths": ["/created"], "format": "unix_seconds"},
      "fields": {"email": {"paths": ["/email"], "type": "text"}}}}' | sed 's/.*"token":"//; s/".*//')
    call $ADMIN /rankings/email -X PUT --json '{"ranks": {"billing": 10}}'

This message has its email somewhere else, so it's held:

    call $BILLING /inboxes/billing/messages --json \
      '{"created": 1700000000, "customer": {"id": "c1", "email": "zoe@example.com"}}'
    call $ANALYST /held

Fix the mapping, replay the history, and read the record:

    call $ADMIN /inboxes/billing/mappings --json '{
      "customer": {"paths": ["/customer/id"]},
      "event_time": {"paths": ["/created"], "format": "unix_seconds"},
      "fields": {"email": {"paths": ["/customer/email", "/email"], "type": "text"}}}'
    call $ADMIN /inboxes/billing/replay --json '{"version": 2}'
    sleep 1; call $ANALYST '/record?customer=c1'

## Routes

An administrator may also do all that an analyst may.

| Who | Route | What it does |
|-|-|-|
| Sender | `POST /inboxes/:inbox/messages` | Takes any body of up to 1 MiB. It's 201 if new and 200 if a repeat, whether applied or held |
| Administrator | `POST /inboxes` | Creates an inbox from `name` and `mapping`, and shows its token once |
| | `POST /inboxes/:inbox/token` | Replaces the sender's token |
| | `POST /inboxes/:inbox/mappings` | Saves a mapping as the next `version`, without using it yet |
| | `POST /inboxes/:inbox/replay` | Switches to `version`, even an older one, and reads the history again in the background |
| | `PUT /rankings/:field` | Sets the `ranks` of inboxes for a field, which apply at once |
| Analyst | `GET /record?customer=ID` | One record, with the message behind each value. Percent-encode the id |
| | `GET /record/sources?customer=ID&field=NAME` | Every value that the field was offered |
| | `GET /records`, `GET /rankings` | All of them |
| | `GET /held`, `GET /held?inbox=NAME` | The holding area, with each message's reason |
| | `GET /inboxes`, `GET /inboxes/:inbox` | Versions and counts. A replay is done when `left_to_replay` is 0 |
| | `GET /inboxes/:inbox/mappings/:version` | A saved mapping |
| | `GET /inboxes/:inbox/messages` | The history, newest first |
| | `GET /inboxes/:inbox/messages/:id` | What was read from a message. Add `/body` for its bytes, or `/preview/:version` for what another mapping would read |
| Anyone | `GET /healthz` | Whether the server is ready |

A list is `{"items": […], "next": …}`. Pass `next` as `?from=` for the next page, and `?limit=` for
up to 200 items. An error is `{"error": code, "message": …}`.

## Mappings and ranks

Each part of a mapping has 1 to 8 `paths`. They're JSON Pointers, and the first that the message has
is read, so one mapping can cover a sender's old and new formats.

- `customer` is a text or a whole number. With `"lowercase": true`, A to Z are lowered.
- `event_time` has a `format` of `rfc3339`, `unix_seconds` or `unix_milliseconds`. If `not_after` is
  given, as an RFC 3339 time, a message from later than that is held.
- `fields` has 1 to 100 fields. Each has a `type` of `text`, `number`, `boolean` or `json` (any
  value). With `"required": true`, a message where it's missing or null is held.

A held message's `reason` has a `detail` and one of these codes: `not_json`, `missing_customer`,
`invalid_customer`, `missing_event_time`, `invalid_event_time`, `missing_field`, `wrong_type`,
`too_large` or `no_fields`.

A rank is 0 to 1,000,000, and an inbox that isn't ranked has 0. The highest rank wins, then the
latest event time, then the inbox whose name sorts last, then the message whose id sorts last.

## What's proved and what's tested

Proved:
- Of the messages found for a field, the one that's chosen is first by rank, event time and the
  tiebreak. Their order and any repeats make no difference, and looking only at each inbox's latest
  gives the same choice as looking at them all.
- No route or replay alters or removes a saved message's body or a saved mapping, or leaves a saved
  message without an outcome, which is either applied or held with a reason.
- Whenever an outcome is saved, it carries the version of the mapping that its inbox is using.
- When a mapping applies a message, that fills at least one field, all that are required, and none
  that isn't mapped.

Checked on every change, as the server runs:
- Only an administrator changes inboxes, mappings and ranks, and only an inbox's own sender adds to
  its history.
- An inbox can't switch mappings without a replay, and a replay can't end with a message unread.

Only tested:
- Recognizing repeats, reading the right values from a message, finding each inbox's latest message
  for a field, and showing the value with its source. The whole server is compared with a plain
  model, under shuffled and repeated messages, new ranks, replays and crashes.
- That acknowledged messages and replays survive crashes, power failures and disk faults, in
  simulation.
- Signing in, and who may read.
- The largest mapping and messages, on the built server.
