# Reviews

## 2027-01-08, at 7d4c308

I ran the built program in tmux, at 80 by 24 with the default options. I found five bugs, each of which needs unlucky timing, and no panic or lost data. Unless it says otherwise, a message below has one part, is on north, has failed and hasn't expired.

These worked:
- **Odd lines:** control characters, a byte-order mark, CR LF, extra fields, 255 parts, and dates in the years 1 and 10000, through a handover and a restart.
- **Files:** a log behind a link that moves, a log's folder or `--out` replaced while in use, a live log removed, batches.json cut short, an outbox that's a link, and two watches pressing `m` and `h` in one folder.
- **Size:** a batch of a million messages and a restart after it, 100,000 attempts at one text, and 20,000 routes.
- **`m` while the watch is busy** with a million messages: during a refresh, a save, a resize or another `m`, and while it's suspended. Pasted text does nothing.

### Bugs, worst first

1. **A second silence keeps the first one's tick.**
   - Input: north has 200 messages from about two hours ago, each confirmed in 5 s. It also has 30 from 10 minutes ago with no receipts, one from 56 s ago that's delivered, and 15 from 51 s ago with no receipts. Open it at once. It says "Silent for 10m 01s: none of 30 messages confirmed". Press `a`, and watch for 10 seconds.
   - Right: the tick stays while it's degraded, and goes when it's silent again. README.md says that a new silence is worse, NOTES.md says that the confirmation ended the first, and rule 6 says that worse trouble is never hidden.
   - Seen: "degraded, acknowledged", and then "silent, acknowledged" with "Silent for 1m 02s: none of 15 messages confirmed". None of those was in the silence that was acknowledged. The heading says "all acknowledged". The claims allow this.

2. **After the terminal's output has been held up, `m` hands over a message that was never on the screen.**
   - Input: open north, with m1 alone and highlighted. Stop the output of the watch's own terminal, by `tcflow(fd, TCOOFF)`. (Ctrl-S doesn't stop it.) A second later, log m2, sent now. After 4 seconds, with the screen still showing only m1, press `m`. Let the output go on.
   - Right: m1 or nothing, by rule 17. The key had reached the watch's terminal, and that terminal had taken no screen with m2 on it, so the exception for a remote connection doesn't apply.
   - Seen: batch 1 has m2, in 2 of 2 tries, and the same among a million messages.

3. **Up and then `m`, during a refresh, can hand over the message that the operator was moving away from.**
   - Input: south has a million messages, so that a refresh takes a moment. North's "Worth resending" shows m2 above m1, with m1 highlighted. Log m2's delivery. During the refresh that reads it, with both still on the screen, press Up and `m`, to choose m2.
   - Right: a refusal. NOTES.md says "If that list was changing, and the operator also moved the highlight or pressed `f` meanwhile, it's refused."
   - Seen: "Handed over batch 1: m1", in 3 of 3 tries. Another customer's text is resent.

4. **A message that expires while the watch waits for the folder's lock goes into a batch.**
   - Input: hold an `flock` on the `--out` folder, as another watch does during a handover. Press `m` on m1 about a second before it expires, and unlock 1.7 s later.
   - Right: "m1 has expired", and no file, by SPEC.md and rule 5.
   - Seen: the outbox was still empty at 10:03:50.760, and then got batch 1 with m1, which had expired at 10:03:50.232.

5. **A refusal that's repeated can vanish before it can be read.**
   - Input: among all messages, press `m` on a delivered one, and again 9.7 s later.
   - Right: the second refusal stays long enough to read. The ticket says "A refusal says why".
   - Seen: it went after 0.3 s, and left nothing to say what the key had done.

### For the owner to decide

I saw each of these, and each could hurt a customer.
- **The highlight can pass to another customer just before `m`.** README.md warns of the top row, but it happens in any row when the highlighted message leaves the list. With m7 highlighted and then delivered, `m` a tenth of a second after the redraw handed over m6. Should `m` be refused for a moment after the highlight has moved by itself?
- **Holding `m` down works through the list.** Three presses about 40 ms apart made three batches, for three customers.
- **`m` can take a message that isn't shown.** `f` and `m` typed together handed over the newest of all messages before it was drawn. At 40 by 10 no row is shown at all, and `m` still hands one over.
- **Long ids can hide who a row is for.** With UUIDs, one "delivered as" nearby removes the To column and cuts every id to nine characters, in the list where support looks for a customer.
- **A skipped receipt doesn't stop a handover.** A delivery that was appended to half a line was skipped and counted, and `h` handed over the delivered message. It did the same with a gzipped log named by `--old-receipts`, and a one-line one gave no warning.
- **A lost batches.json gives no warning.** With batches 1 and 2 still in the outbox, a restart and `h` put both of their messages in batch 3.

These limits are already rules, and behave as NOTES.md says:
- A delivered text is handed over if its receipt was lost in a rotation, or its part was retried under a new id, or its batch is released after a restart without the log that had its resend.
- A reused carrier's id drops the new message, and its delivery marks the old, failed one as delivered.
- A repeated sending record can't bring an expiry forward.
- A tick that's given at a share of 19% is still there at 1%.

I didn't try the limits that take a day to reach, a recovery while the watch is stopped, or power cuts.
