# Notes

## Open questions about the spec
None.

## Rules that must always hold
1. A message is delivered only when every one of its parts is confirmed.
2. A pending notice never undoes a final receipt, even if it's newer.
3. A message's fate is the same whether its receipts come late, twice or before the sending record.
4. Messages that are too young to judge never count against a route.
5. However long a route has been failing, its normal never sinks below `--least-normal`.
6. No expired message is on a resend list or is handed over. Nor is any attempt at a text once one has been delivered, in whatever order the lines come.
7. No list is saved or handed over until every log, old or live, has been read to its end.
8. Once the logs have been read, a route's Resend count, the messages shown as worth resending and the list that's saved all agree. A batch from `h` or `H` has exactly those of its routes at that moment.
9. `m` hands over only the message that its question showed, and only after `y`.
10. No batch has two attempts at one text, and no text is handed over while it's waiting in an earlier batch. That holds through any restart, crash or failed write, or an older batches.json put back while the watch runs.
11. Only whole batches appear in the outbox, and only ones that the watch has a record of. It never changes or removes a file there.
12. Batch numbers only rise.
13. A batch's five counts add up to its size.
14. An acknowledgement never hides trouble that's worse than what was acknowledged, whether it came at once, bit by bit or while the watch was stopped. Nor does it hide trouble that has come back after a recovery. A new silence is always worse: that's one with none of the messages that the acknowledged silence had when `a` was pressed.
15. Trouble that's no worse stays acknowledged for its hour, unless the route recovers.

## Other rules
Receipts:
- A receipt names a part by its route and the carrier's id for it. A sending record that reuses one that the watch still has is skipped and reported, so it's never listed.
- A message's id that's used again after the message was forgotten starts a new one, but `replaces` and batches go by id, and take the two for one.
- A receipt waits 24 hours for its sending record, from when the watch last read one for its part. Rules 3 and 6 stop there.
- If two final receipts for a part disagree, "delivered" wins whichever came first. After that "rejected" wins, then "expired", then "failed".

Judging:
- A message's age counts from its newest part, and its expiry is the earliest that its parts give. One with a part missing from the sending log doesn't count against its route, but may be resent.
- What's normal is learned from a route's messages between one window and 24 hours old, in blocks of 50, counting the confirmations that came within a window.
- A block is left out as an outage if under a fifth of it was confirmed, or under half as much as in the route's best block. So that block sets the route's standard for a day.
- A route with no usable block is compared with all the others together. If none has one, it has no normal, whatever `--least-normal` is. Its Normal is then "?", and it's "learning" unless it's silent.
- One `--least-normal`, from 0 to 100, serves all routes. A normal that has less confirmed within a window is raised to it, in proportion at every age. A borrowed one is raised after the other routes have been taken together, as they were learned. The ages at which a message is judged or overdue go by what was learned.
- A message is too young to judge until both `--grace`, which is a minute by default, and its route's median time to confirm have passed. One that's dated in the future is too young.
- A silence has the judged messages from the last 24 hours that were sent after the route's newest confirmed one, or all of them if none is confirmed. So it lasts when the traffic stops, and a confirmation ends it once its message is old enough to judge. With no normal, the 50 that make a route silent have to be over a window old too.
- A shortfall is more than chance would explain if 10 or more recent confirmations would be normal, and the missing ones are at least three times the square root of that number.
- The trend covers four windows. All times are shown in UTC.

Resending:
- A message has expired if its own expiry time has come, or the carrier said that a part expired.
- A retried part has to be logged as a new message that `replaces` the old one. A second record for the same part with another id is skipped and reported, and the first stays on the resend list.
- A failed message is worth resending at once, and a rejected one never. An unconfirmed one is once it's old enough to judge and 95% of its route's confirmations would have come, or after one window if that isn't known.
- Messages that are linked by `replaces`, in either direction, over any number of steps and on any routes, are attempts at one text. Two that replace the same message are linked, even if it isn't in the logs.
- Of a text's attempts that the watch still has and that haven't been resent, only the newest can be worth resending, and a tie goes to the greater id. If that one is too young, rejected or expired, none is listed.
- Each attempt keeps its own fate, and counts towards its own route's health. Parts of different attempts never add up to a delivery.
- The Fate column of an undelivered attempt adds "delivered as" and the id of a delivered one, and its parts dialog says so too. If that doesn't fit, the To and Expires columns make way for it.
- A message that `replaces` itself replaces nothing. In a longer ring, every message has been resent.
- The whole message is listed, even if some of its parts were confirmed.
- Any route's list can be saved or handed over. A save replaces that route's last list, even with an empty one, and fails if the route's name is too long for a file's once it's percent-encoded.

Handing over:
- `s`, `h`, `H` and `m` read the logs and judge the routes again first, and `m` does so again after `y`. `H` goes by the routes that are in trouble then.
- A batch is never empty, and has its lines by soonest expiry and then by id.
- `m` takes a message whether or not it's worth resending. Its reason is `failed` if a part failed or was rejected, and otherwise `unconfirmed`.
- `m` is refused, before asking or after `y`, with the first of these that applies: the logs aren't read to their ends, or the message has been forgotten, has been resent, has a newer attempt that hasn't been, has a delivered attempt, has expired (even if it was rejected too), or has an attempt waiting in a batch.
- At `m`'s question, a `y` that was typed before it was drawn is ignored, and the question stays. Every other key cancels it and does nothing else, even Ctrl-C. A click or a paste does nothing.
- That question wraps if it's long. It's refused if the screen is too small for all of it, and withdrawn if the screen becomes so. A control character in it is drawn as `?`.
- A batch is written as next-batch.tmp in the `--out` folder, then recorded in batches.json, and then moved into the outbox. A failure or a crash after it's recorded leaves it waiting, perhaps with no file.

Batches:
- A message in a batch has the first of these states that applies: delivered (by any attempt), resent, expired (by its expiry in the batch), released or waiting.
- While a message is waiting, no attempt at its text is worth resending. Only that message's own Fate says "in batch".
- A batch with messages waiting is "stuck" once it's 10 minutes old. It's dropped 24 hours after its last expiry, and leaves batches.json at the next handover.
- Batches are counted whenever the routes are judged, so not while the logs are being caught up with.
- A release is for the whole batch, and can't be undone. Both before asking and after `y`, something in it has to be waiting, and its file has to have left the outbox. One that can't be saved doesn't count, unless it turns out to have reached the file.
- At a release's question, a `y` counts even if it was typed ahead. Any other key cancels it, and Ctrl-C quits too.
- The watch won't start if batches.json is damaged or unreadable. If it's missing, there are no batches.
- Handing over and releasing lock the `--out` folder and read batches.json again, so watches that share a folder can't hand a text over twice. They're refused if the folder stays locked for 2 seconds, or the file has been damaged. Until then, each watch shows only the batches that it knows.
- What's read from batches.json is added to the batches and releases that the watch knows, and the next handover or release saves them all. If two different batches have one number, they count as one, which is released only if both were.
- After a restart, a batch's states come from the logs that are named. So a message that was resent or delivered only in a log that's left out is waiting again. A batch keeps the links that its texts had when it was made, but a later link that's only in such a log is lost. Rule 10 stops there. Rules 10 and 12 also stop at a watch that starts on an older or missing batches.json.
- The demo starts with no batches or acknowledgements. Its gateway takes each batch within a second, and resends its unexpired messages on aurora-uk.

Acknowledging:
- Only a silent or degraded route can be acknowledged. A recovery counts once the route is seen healthy.
- A route's share is Confirmed divided by Normal, before rounding. One that was acknowledged as degraded is worse once it's degraded, and not just "unsure", with a share 20 percentage points or more below the one that was on the screen then. After 140 of 200, the tick stays at 201 of 400, and goes at 200 of 400. A share under 20% can't fall that far.
- Acknowledging a silent route also covers it being degraded, at any share.
- A tick that has gone stays gone, even if the share rises. Pressing `a` again, tick or no tick, starts afresh.
- An `a` that was pressed before a route's new silence was drawn is refused. A key counts as pressed when it reaches the watch's terminal, so a slow or held-up screen may be behind that. The same goes for a `y` and `m`'s question.
- Only what the watch sees ends an acknowledgement, so one outlasts a recovery or a dip that came and went while the watch was stopped. Rule 14 stops there.
- An acknowledgement also ends if the clock goes back to before it, or if the watch has no messages left for its route.
- An acknowledgement of a degraded route that was saved without a share, by an older version, ends when the routes are first judged. One of a silent route that was saved without a period holds for a silence whose first message was old enough to judge when it was given.
- Acknowledgements are kept in acknowledged.json, which is read at the start. If several watches share a folder, each shows its own, and the last to save wins. The watch won't start if that file is damaged.
- If that file can't be saved, the watch warns once, and tries again at each refresh. A restart before it succeeds goes by the last file that was saved.

The screen:
- A remark stays for 10 seconds from when it's drawn, unless another takes its place. One that's repeated starts again.
- In the top row, the highlight passes to each new message as it arrives, unless its parts are open. In any other row it stays on its message until that leaves the list, and then passes to another.

The logs:
- Each has to be a plain file that exists at the start, and is read from its beginning. A live one is followed through rotation and truncation, and is unreadable whenever its name leads to anything but a plain file.
- A log is compressed if it begins with the signature of gzip, bzip2, xz or zstd, whatever its name. One that is stops the watch from starting, and a live one is unreadable for as long as it is. An old one that's overwritten with compressed data after the start only gives skipped lines.
- An old one is followed like any other while its name leads to the same file. When the name goes or leads to anything else, the rest of that file is read, and the log is finished for good, with no warning. What it said is kept, and half a line at its end is skipped and counted. While its name can't be looked up, as for lack of permission, it's unreadable.
- Lines are lost in a rotation, with no warning, if they're written just before a log is copied and truncated, to a rotated log after the new one has begun, or to a log that's rotated in and out while the watch is suspended.
- A last line with no newline is read as soon as it's a whole JSON object. Anything less is taken to be still on its way, and doesn't hold up a save.
- No route is judged while the logs are being caught up with. If one can't be read, judging goes on under a warning.
- A line that's malformed or contradicts an earlier one is skipped and counted, and the newest 200 reasons are shown. A message has at most 255 parts, all on one route.
- A sending record that's repeated with other times, or another `replaces`, isn't a contradiction. The first one stands, so a later one can't bring its expiry forward.
- A message is forgotten once it's both 24 hours old and past its expiry, and only while every log is read to its end. What a message replaced, and whether it was resent or delivered, is kept until a restart. A late receipt for a forgotten message is counted as unmatched, but can still show that it was delivered.
