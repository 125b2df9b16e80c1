# Receipt Watch

A terminal screen that follows a text gateway's sending and receipt logs, and spots carrier routes that accept messages but have stopped delivering them. It joins each receipt to its part of a long text, and compares each route's recent messages with how many would normally be confirmed at the same age.

    ╭ Routes, last 15m ────────────────────────────────────────────────────────────╮
    │Route            Status     Trend        Judged Confirmed Normal Fresh Resend │
    │borealis-de      silent     ██▇███████▂▁    348       134    330    23    234 │
    │delta-br         degraded   ███████▄▅▅▅▄    286       135    263    23    228 │
    │aurora-uk        healthy    ████████████    570       543    540    33     89 │

## Running it

    stet build
    tmp/main --demo

The demo runs a made-up gateway, in which a third route soon falls silent and then recovers. For a real one:

    tmp/main --sent sent.jsonl --receipts receipts.jsonl

Repeat `--sent` or `--receipts` for more logs, such as those that were rotated before you started. `--window 15m` says which messages are recent, `--grace 1m` how long a message is left before it's judged, and `--out watch-data` where to save.

| Key | What it does |
|-|-|
| Up, Down | choose a route or a message |
| Enter, Esc | open a route or a message's parts, and go back |
| a | acknowledge the open route's trouble |
| s | save the open route's resend list, as `watch-data/resend-ROUTE.jsonl` |
| f | switch between the messages that are worth resending and all of them |
| l | say why lines of the logs were skipped |
| ?, q | help, and quit |

## Acknowledging

An acknowledged route has a tick for an hour, or until it recovers or gets worse. Its *share* is Confirmed divided by Normal, before rounding, and it's worse when:
- a new silence begins, or
- it was degraded when you acknowledged it, and is now degraded with a share 20 percentage points or more below the one that was on the screen then. After 140 of 200, the tick stays at 201 of 400, and goes at 200 of 400.

Acknowledging a silent route also covers it being degraded, at any share. A tick that has gone stays gone, even if the share rises. Pressing `a` again, tick or no tick, starts afresh from the present share. All of this carries on across a restart.

## The files

Each has one JSON object on a line. The sending log has a line for each part:

    {"at":"2027-01-08T09:00:00Z","route":"north","id":"7f3a","message":"m1","part":1,"parts":2,"to":"+447700900123","expires":"2027-01-08T13:00:00Z"}

`id` is the carrier's name for the part. A short text can leave out `part` and `parts`. Log a resend as a new message with `"replaces":"m1"`, which takes m1 off the resend list.

A receipt's status is `pending`, `delivered`, `failed`, `rejected` or `expired`:

    {"at":"2027-01-08T09:00:04Z","route":"north","id":"7f3a","status":"delivered"}

In a resend list, the reason is `failed` or `unconfirmed`. The list is right when it's saved, so check `expires` if you use it later:

    {"message":"m1","route":"north","to":"+447700900123","expires":"2027-01-08T13:00:00.000Z","reason":"unconfirmed"}

## What's proved, and what's only tested

These are proved for every input:
- A message is delivered exactly when every part is confirmed.
- A pending notice never undoes a final receipt, and a part's status is the same whatever the order of its receipts, and however often they're repeated. That each receipt finds its own part, even before the sending record, is only tested, against a plain model.
- Given what's normal for a route, messages that are too young to judge have no effect on whether it's in trouble, and none is judged before the grace has passed. That they don't affect what's learned as normal is only tested.
- A resend list has just the route's failed or overdue messages that aren't expired, delivered, rejected or already resent. Choosing the age that's overdue, and writing the file, are only tested.
- Reviewing the acknowledgements drops any that's an hour old, is for a healthy route, or would cover a silence that began later. It drops one for a degraded route if that's silent, or degraded with a share 20 points or more below the accepted one, or if no share was saved. It keeps those whose trouble is no worse for their hour, and never changes one or brings one back. That the accepted share is the one on the screen, that each refresh reviews them, and that they survive a restart are only tested.

The rest is only tested: reading and following the logs, learning what's normal, the thresholds for an alarm, the screen, and saving through crashes and by two operators at once.

A day of a million two-part messages took about 5 s to load, 750 MB of memory and a fifth of a core to watch.
