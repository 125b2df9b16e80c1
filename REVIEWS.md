# Reviews

Of the bugs below, only 4 is still open. Bugs 2 and 3 went with the rule that they broke, now that `m` asks.

## 2027-01-08, at 7d4c308

I ran the built program in tmux, at 80 by 24 with the default options. I found five bugs, each of which needs unlucky timing, and no panic or lost data. Unless it says otherwise, a message below has one part, is on north, has failed and hasn't expired.

These worked:
- **Odd lines:** control characters, a byte-order mark, CR LF, extra fields, 255 parts, and dates in the years 1 and 10000, through a handover and a restart.
- **Files:** a log behind a link that moves, a log's folder or `--out` replaced while in use, a live log removed, batches.json cut short, an outbox that's a link, and two watches pressing `m` and `h` in one folder.
- **Size:** a batch of a million messages and a restart after it, 100,000 attempts at one text, and 20,000 routes.
- **`m` while the watch is busy** with a million messages: during a refresh, a save, a resize or another `m`, and while it's suspended. Pasted text does nothing.

### Bugs, worst first

1. **A second silence keeps the first one's tick.**
   - Input: north has 200 messages from about two hours ago, each confirmed in 5 s. It also has 30 from 10 minutes ago with no receipts, one from 56 s ago that's delivered, and 15 from 51 s ago with no receipts. Open it at once. It says "Silent for 10m 01s: none of 30 messages confirmed". Press `a`, and watch for 10 seconds.
   - Right: the tick stays while it's degraded, and goes when it's silent again. README.md says that a new silence is worse, NOTES.md says that the confirmation ended the first, and rule 6 says that worse trouble is never hidden.
   - Seen: "degraded, acknowledged", and then "silent, acknowledged" with "Silent for 1m 02s: none of 15 messages confirmed". None of those was in the silence that was acknowledged. The heading says "all acknowledged". The claims allow this.

2. **After the terminal's output has been held up, `m` hands over a message that was never on the screen.**
   - Input: open north, with m1 alone and highlighted. Stop the output of the watch's own terminal, by `tcflow(fd, TCOOFF)`. (Ctrl-S doesn't stop it.) A second later, log m2, sent now. After 4 seconds, with the screen still showing only m1, press `m`. Let the output go on.
   - Right: m1 or nothing, by rule 17. The key had reached the watch's terminal, and that terminal had taken no screen with m2 on it, so the exception for a remote connection doesn't apply.
   - Seen: batch 1 has m2, in 2 of 2 tries, and the same among a million messages.

3. **Up and then `m`, during a refresh, can hand over the message that the operator was moving away from.**
   - Input: south has a million messages, so that a refresh takes a moment. North's "Worth resending" shows m2 above m1, with m1 highlighted. Log m2's delivery. During the refresh that reads it, with both still on the screen, press Up and `m`, to choose m2.
   - Right: a refusal. NOTES.md says "If that list was changing, and the operator also moved the highlight or pressed `f` meanwhile, it's refused."
   - Seen: "Handed over batch 1: m1", in 3 of 3 tries. Another customer's text is resent.

4. **A message that expires while the watch waits for the folder's lock goes into a batch.**
   - Input: hold an `flock` on the `--out` folder, as another watch does during a handover. Press `m` on m1 about a second before it expires, and unlock 1.7 s later.
   - Right: "m1 has expired", and no file, by SPEC.md and rule 5.
   - Seen: the outbox was still empty at 10:03:50.760, and then got batch 1 with m1, which had expired at 10:03:50.232.

5. **A refusal that's repeated can vanish before it can be read.**
   - Input: among all messages, press `m` on a delivered one, and again 9.7 s later.
   - Right: the second refusal stays long enough to read. The ticket says "A refusal says why".
   - Seen: it went after 0.3 s, and left nothing to say what the key had done.

### For the owner to decide

I saw each of these, and each could hurt a customer.
- **The highlight can pass to another customer just before `m`.** README.md warns of the top row, but it happens in any row when the highlighted message leaves the list. With m7 highlighted and then delivered, `m` a tenth of a second after the redraw handed over m6. Should `m` be refused for a moment after the highlight has moved by itself?
- **Holding `m` down works through the list.** Three presses about 40 ms apart made three batches, for three customers.
- **`m` can take a message that isn't shown.** `f` and `m` typed together handed over the newest of all messages before it was drawn. At 40 by 10 no row is shown at all, and `m` still hands one over.
- **Long ids can hide who a row is for.** With UUIDs, one "delivered as" nearby removes the To column and cuts every id to nine characters, in the list where support looks for a customer.
- **A skipped receipt doesn't stop a handover.** A delivery that was appended to half a line was skipped and counted, and `h` handed over the delivered message. It did the same with a gzipped log named by `--old-receipts`, and a one-line one gave no warning.
- **A lost batches.json gives no warning.** With batches 1 and 2 still in the outbox, a restart and `h` put both of their messages in batch 3.

These limits are already rules, and behave as NOTES.md says:
- A delivered text is handed over if its receipt was lost in a rotation, or its part was retried under a new id, or its batch is released after a restart without the log that had its resend.
- A reused carrier's id drops the new message, and its delivery marks the old, failed one as delivered.
- A repeated sending record can't bring an expiry forward.
- A tick that's given at a share of 19% is still there at 1%.

I didn't try the limits that take a day to reach, a recovery while the watch is stopped, or power cuts.

## 2027-01-08, at 4b847ec

A second look at the same code, where the first review didn't go, with the same set-up and defaults. I found three more bugs, numbered on from those above, and no panic. The first two gaps for the owner need no unlucky timing, and may matter more than the bugs.

These worked:
- **Failed writes:** an I/O error or a kill at each rename in a handover, and at nine of its ten syncs, and then `h` and a restart. No text went out twice, and no file was partial. I didn't try real power cuts.
- **Time:** messages forgotten as they pass a day, under an open dialog, and a delivery that comes after that. A batch that becomes stuck. With their saved times put back, a tick's hour and a batch's last day. A share that falls while the watch is stopped.
- **Chance:** about 8,000 random keys, clicks, log lines, kills and resizes down to 1 by 1. No batch had a delivered, resent, expired or waiting message, or a repeated number.
- **Odd input:** time zones, a leap second, nanoseconds, half an emoji or deep nesting in an extra field, a log named three times, windows from 1 µs to 23h 59m, an `--out` that's a link or isn't UTF-8, and escape sequences that end in `h`, `H` or `m`.

### Bugs, worst first

6. **`a`, during a refresh, acknowledges a silence that the operator hasn't seen.**
   - Input: another route has a million messages, so that a refresh takes a moment. North has 200 confirmed messages from two hours ago, and 100 from 2 to 10 minutes ago, of which every other one is confirmed. Open it. It's degraded, at 50 of 100. Log 12 more from about 70 s ago, with no receipts. During the refresh that reads them, with "north: degraded" still on the screen, press `a`.
   - Right: north is silent with no tick. The operator acknowledged a degraded route, README.md says that a new silence is worse, and rule 6 says that worse trouble is never hidden.
   - Seen: "north: silent, acknowledged", and "all acknowledged" in the heading, in 3 of 3 tries.

7. **If an older batches.json is put back while the watch runs, a waiting text goes out again, under a number that was already used.**
   - Input: m1, m2 and m3 are worth resending. Press `m` on m1, copy batches.json, and press `m` on m2. Take both files from the outbox, as the gateway does. Put the copy back, as a restore from a backup would, and press `h`.
   - Right: batch 3 with m3 alone, or a refusal, by rules 11 and 15. The watch was never stopped, and had itself made batch 2.
   - Seen: a second batch-000002.jsonl, with m3 and m2, and no warning. The first batch 2 was gone from `b`.

8. **A key with Ctrl doesn't cancel a release.**
   - Input: at "Release batch 1?", press Ctrl-H, which is what Backspace sends on some terminals, and then `y`.
   - Right: nothing is released. NOTES.md says "any other key cancels it".
   - Seen: the question stayed, and then "Released batch 1." It stayed after Ctrl-A and Ctrl-G too.

### For the owner to decide

I saw each of these. None breaks a written rule.
- **The alarm stops while a route is still failing, because the failure is learned as normal.** Should a route in trouble be allowed to lower its own normal?
  - A new route that delivers one in four was degraded beside a good one. Once 50 of its messages were 15 minutes old, it was "healthy", at 22 of 86.
  - A route had 1,000 messages in a day, all confirmed, and then sent 170 a minute and lost 45%. It was degraded 40 minutes into that, and "healthy" at an hour, with 4,518 to resend.
  - A lone route that sends 55 a day was silent when it had been dead for 18 hours, "unsure" at 19, "learning" at 20 to 22, and silent again at 23.
  - A lone route that had confirmed one message in 45 for 26 hours was "learning", and nothing was in trouble.
- **A message's id that's used again can be handed over without end.** README.md asks for unique ids, but nothing warns of this. m1 was delivered 30 hours ago and has been forgotten. A new m1, to another number, fails. Three presses of `h` made three batches with it, and `b` counted each as delivered. It stayed on the resend list, while `m` refused it as "m1 was delivered".
- **`h` and `H` resend texts that arrived, in two cases that NOTES.md names, with no warning.**
  - With the first 400 of 600 messages' receipts not in the named log, as after a rotation and a restart, the route was "healthy" and `h` handed over all 400.
  - A route that confirms everything in 20 minutes, beside a quick one, was silent, and `H` handed over the 115 that were on their way.
- **A whole route's list can be handed over by accident,** since `h` and `H` don't ask.
  - In an open route, Home (`ESC [ H`) with 80 ms after its first byte, as on a bad connection, was read as Esc and `H`, and handed over 30 messages.
  - Down, Enter and `h`, typed during a refresh that moved north to the top, handed over south's list, though north was the next row on the screen. That was 3 of 3 tries.
- **A route whose messages all lack a part in the sending log looks idle.** With 100 from the last 10 minutes and no receipts, it said "No messages in the last 15m", beside Resend 100.
- **A last line that's whole but malformed, with no newline, isn't reported.** A delivery with a Latin-1 byte or a NaN in an extra field gave no skipped line, and `h` handed its message over.
- **A restart takes memory for the whole log, and keeps it.** Eight days of 250,000 messages took 1 GB, still held after all but a day was forgotten. That day alone takes 160 MB.
