# Receipt Watch

A terminal screen that follows a text gateway's sending and receipt logs, and spots carrier routes that accept messages but have stopped delivering them. It joins each receipt to its part of a long text, and compares each route's recent messages with how many would normally be confirmed at the same age.

    ╭ Routes, last 15m ────────────────────────────────────────────────────────────╮
    │Route            Status     Trend        Judged Confirmed Normal Fresh Resend │
    │borealis-de      silent     ██▇███████▂▁    348       134    330    23    234 │
    │delta-br         degraded   ███████▄▅▅▅▄    286       135    263    23    228 │
    │aurora-uk        healthy    ████████████    570       543    540    33     89 │

## Running it

    stet build
    tmp/main --demo

The demo runs a made-up gateway, in which a third route soon falls silent and then recovers. It starts with no batches, and resends any that you hand it. For a real one:

    tmp/main --sent sent.jsonl --receipts receipts.jsonl

Repeat `--sent` or `--receipts` for more live logs. Name each one that was rotated before you started with `--old-sent` or `--old-receipts`: once the watch has started, it can be compressed or removed, whereas a live log that goes or is compressed stops all saves and handovers. The watch won't start on a log that's already compressed with gzip, bzip2, xz or zstd, so unpack it first. `--window 15m` says which messages are recent, `--grace 1m` how long a message is left before it's judged, and `--out watch-data` where to save.

What's normal is learned from the last day, but is never under 90% confirmed within a window. A lower normal is raised to that, in proportion at every age, so a lasting failure doesn't come to look normal. For carriers that really confirm less, give `--least-normal` a whole number from 0 to 100. At 0, nothing is raised.

| Key | What it does |
|-|-|
| Up, Down | choose a route or a message |
| Enter, Esc | open a route or a message's parts, and go back |
| a | acknowledge the open route's trouble |
| s | save the open route's resend list, as `watch-data/resend-ROUTE.jsonl` |
| h | hand the open route's resend list to the gateway, as a batch |
| H | on the table of routes, make one batch from all that are silent or degraded |
| m | hand over just the highlighted message, as a batch of one, if you answer `y` |
| b, r | show the batches, and release the chosen one |
| f | switch between the messages that are worth resending and all of them |
| l | say why lines of the logs were skipped |
| ?, q | help, and quit |

## Batches

`h` and `H` read the logs again, and write `watch-data/outbox/batch-000001.jsonl` and so on, for the gateway to take. A batch has a resend list's lines, by soonest expiry and then by id. `s` hands nothing over.

`m` does the same for the message that's highlighted in an open route, but asks first: "Hand over m6 to +447700900106?" `y` hands over that message, whatever the list has done meanwhile. Any other key cancels, and does nothing else. The message needn't be worth resending: press `f` to find one that's fresh or was rejected. Its reason is `failed` if a part failed or was rejected, and otherwise `unconfirmed`. `m` is refused, and says why, if the message has expired, has been resent or has a newer attempt that hasn't been, or if its text is delivered or waiting in a batch. That's checked before asking, and again after `y`. It's also refused if the screen is too small for the whole question.

In the top row, the highlight passes to each new message as it arrives. In any other row it stays on its message until that leaves the list, and then passes to another.

`b` counts each batch's messages by the first of these states that applies:
1. **Delivered:** any attempt at its text is delivered.
2. **Resent:** another message `replaces` it.
3. **Expired:** its expiry in the batch has come.
4. **Released:** you released the batch.
5. **Waiting:** its Fate says "in batch 1", and no attempt at its text is worth resending.

A batch with messages waiting is "stuck" once it's 10 minutes old. If the gateway won't send it, see that its file has left the outbox, and press `r` and then `y`. Its messages can then be handed over again. A batch is dropped 24 hours after its last expiry.

The watch keeps its record of batches in `watch-data/batches.json`, and won't start if that's damaged. If an older copy is put back while it runs, it keeps the batches and releases that it knows, and saves them again with its next handover or release. A crash or a failed write can leave a batch waiting with no file, for you to release.

## Acknowledging

An acknowledged route has a tick for an hour, or until it recovers or gets worse. Its *share* is Confirmed divided by Normal, before rounding, and it's worse when:
- a new silence begins, which is any silence that has none of the messages of one that you acknowledged, or
- it was degraded when you acknowledged it, and is now degraded with a share 20 percentage points or more below the one that was on the screen then. After 140 of 200, the tick stays at 201 of 400, and goes at 200 of 400.

Acknowledging a silent route also covers it being degraded, at any share. A tick that has gone stays gone, even if the share rises. Pressing `a` again, tick or no tick, starts afresh from the present share. All of this carries on across a restart.

## The files

Each has one JSON object on a line. The sending log has a line for each part:

    {"at":"2027-01-08T09:00:00Z","route":"north","id":"7f3a","message":"m1","part":1,"parts":2,"to":"+447700900123","expires":"2027-01-08T13:00:00Z"}

`id` is the carrier's name for the part. A short text can leave out `part` and `parts`. Log a resend as a new message with `"replaces":"m1"`, which takes m1 off the resend list. Messages that are linked that way are attempts at one text. Once any of them is delivered, none is listed, and the undelivered ones show "delivered as" with its id. Until then, only the newest that hasn't been resent can be listed.

A receipt's status is `pending`, `delivered`, `failed`, `rejected` or `expired`:

    {"at":"2027-01-08T09:00:04Z","route":"north","id":"7f3a","status":"delivered"}

In a resend list, the reason is `failed` or `unconfirmed`. The list is right when it's saved, so check `expires` if you use it later:

    {"message":"m1","route":"north","to":"+447700900123","expires":"2027-01-08T13:00:00.000Z","reason":"unconfirmed"}

## Limits

- A receipt's `at` has to be when it reached the gateway, since that's how the watch learns how long receipts take. A receipt waits 24 hours for its sending record.
- Skipped receipts don't stop a save or a handover, so a text whose delivery was on a skipped line can be resent. The screen counts skipped lines, and `l` says why.
- Lines that are lost in a rotation don't stop a save. Rotate the logs by renaming them: copying and truncating can lose their last second of lines.
- Carriers' ids have to be unique, and so do those of messages.
- Only what the watch sees ends an acknowledgement. One at a share under 20% ends only by a new silence, a recovery or its hour.
- `y` and `a` go by what the watch had drawn when the key reached its terminal. Over a slow connection, or while the terminal's output is held up, your screen may be behind that.
- Each watch needs its own `--out` folder. The outbox has to be an ordinary folder in it, and not a mount or a link to somewhere else.
- A watch that starts on an older or missing batches.json can hand a text over again, under a number that has been used.
- After a restart, a batch's states come from the logs that you name. If a resend or a delivery is only in a rotated log that you leave out, its message is waiting again.
- One `--least-normal` serves all routes, so lowering it for one carrier lets the others' normals sink as far. It does nothing for a route with no normal, such as a lone one that has never confirmed a fifth of its messages.
- A route's best block of 50 messages sets its standard for a day. With no normal to go by, a route is silent only once 50 unanswered messages from the last day are over an hour and a window old.

## What's proved, and what's only tested

The proofs hold for every input, unless the watch stops with an error. They start from the records that the watch has taken in, and end at the values that it draws and the lists that it writes. Turning each line of a log into such a record, drawing the screen and writing JSON are only tested.

Ages and expiries go by the time when a refresh or an action began. So a message that expires during a save or a handover can still be in it (REVIEWS.md, bug 4).

**Receipts**
- A message is delivered exactly when every part is confirmed, and a part is confirmed exactly when a receipt with its own route and id says so.
- A pending notice never undoes a final receipt.
- The same receipts give a message the same fate, in any order, however often they're repeated, and whether they come before or after its sending records. But a receipt can be dropped if it still has no sending record 24 hours after it was read.
- A sending record is refused exactly when it contradicts an earlier one, and then changes nothing.
- Nothing is forgotten while a log is behind or unreadable. Forgetting keeps every message that's unexpired or under 24 hours old, with its receipts. It never loses which messages were resent, linked or delivered.

**Judging**
- Messages that are too young to judge, on any route, have no effect on what's learned as normal, or on a route's Judged, Confirmed, Normal or silence. They can change its status only between "idle" and "fresh". That they stay out of the trend and the age bands is only tested.
- No message is judged before the grace has passed, and none is too young once it's older than the window.
- A route is silent or degraded exactly when its numbers pass the thresholds in NOTES.md, and a healthy one has at least three quarters of its normal confirmations. For a route with no normal, that includes counting its unanswered messages. Learning what's normal, and adding up the other numbers, are only tested, against a plain model.
- If a route has a normal, then whatever was learned, Normal counts at least `--least-normal` percent of the judged messages that are as old as its slowest confirmation. What it counts for younger ones, and in a silence or the charts, is only tested.

**Resending**
- A resend list has just the route's failed or overdue messages, each once, with its own recipient, expiry and reason. Choosing the age that's overdue is only tested.
- Such a message is left out exactly when it's expired, rejected or already resent, or has a newer attempt that hasn't been resent, or when its text is delivered or waiting in a batch.
- No attempt at a text is listed once any has been seen to be delivered, even one that has since been forgotten. An attempt counts as delivered just when its own parts are all confirmed. If its last lines come after it was forgotten, that's only tested.
- In the logs, only `replaces` in a part's first sending record links two attempts, and no line unlinks them.
- Whenever the watch has caught up with the logs, a route's Resend count is the size of that list, and the open route's "Worth resending" has the same messages.
- A save reads the logs again, and writes that same list only if each was read to its end. It says "Saved" only if the write succeeded.
- A log counts as read only at the end of its file. A live log doesn't count while its name leads to a new file with lines in it, or to anything but a plain file. The watch stops following only an old log, and only once its name no longer leads to its file. The rest of following a log, through rotation, truncation, removal, compression and a last line with no newline, is only tested.

**Batches**
- A batch is written only after the logs have been read again, to their ends, and is never empty. It never has two attempts at one text, or a text that's waiting in a batch that the watch knows.
- One from `h` or `H` has exactly the messages that are worth resending on its routes, in order of expiry and id. Choosing those routes is only tested.
- One from `m` is written only on a yes. It has just the message and the recipient that the watch asked about, with that message's own expiry and reason. The message passes the checks in "Batches" above, and those checks refuse no other. That the question is about the highlighted message and is drawn whole, and that only a `y` after it is a yes, is only tested.
- A batch's file is moved into the outbox only after the whole list has been saved in it, and a record with all of its messages has been saved.
- Adding a batch to the record raises the next number, and drops no earlier batch until 24 hours after its last expiry. Releasing one changes no other, and happens only if something in it is waiting and its file has gone. Merging two records loses no message from any batch, and nothing lowers the next number while the watch runs. That the watch merges whatever it reads, keeps its releases, and changes the record in no other way is only tested.
- Each message has the first state that applies. A batch's five counts are those of its messages' states, and add up to its size. It's stuck exactly when it's at least 10 minutes old with messages waiting. That `b` and the heading cover every batch, as it stands now, is only tested.
- Batches have no effect on a route's Judged, Confirmed, Normal or silence.
- That `h`, `H` and `m` do make a batch whenever they should is only tested.
- That the watch remembers each batch, with its links and its number, is only tested, both as it runs and through restarts, crashes, power cuts and other watches in the same folder. Not handing a waiting text over twice depends on that.

**Acknowledging**
- After every refresh and every action, a route has a tick exactly when it's silent or degraded and has an acknowledgement that still covers it. That means one under an hour old, with the trouble in the route's row no worse, as "Acknowledging" above defines that. While the watch is catching up, the rows and their ticks stay as they were last judged.
- An acknowledgement of a silence records when its first and last messages were sent, and covers only a silence whose own period overlaps that. That this is the same as having one of its messages is only tested, and so is refusing an `a` that came before a new silence was drawn. One that an older version saved goes by the rule in NOTES.md.
- An acknowledgement records the health in the route's row. It ends when the route is seen healthy or worse, or its hour is up, and is never dropped while it covers its route. Only acknowledging adds or changes one, so an ended one can't come back in that run.
- A save is tried whenever one ends, and again at each judging after a failure. The first failure leaves a warning. That they survive a restart is only tested.

**Checked as it runs:** a log line, an option, a saved acknowledgement or a record of batches that breaks its type's limits is refused. Indexes and arithmetic that the compiler couldn't prove safe are checked too, and a failure stops the watch.

The rest is only tested: the command line, the demo, the keys, how long a remark stays, and saving through crashes and by several operators at once. Drawn tests compare the ticks, the counts, the batches and the saved files with plain models, through pauses and restarts.

A day of a million two-part messages took about 5 s to load, 800 MB of memory and a fifth of a core to watch. Each such day leaves about 70 MB of ids behind until a restart, so that a resend can be matched however late it comes. A batch of a million messages took about 1 s and another 350 MB to hand over, and a quarter of a core to follow. Among a million, `m` and its `y` each took under a second.
