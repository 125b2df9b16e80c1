# Receipt Watch

Receipt Watch is a terminal program for the operators of a text gateway. It follows the gateway's logs, and shows which carrier routes still accept messages but have stopped delivering them. You can then hand the texts that are worth resending back to the gateway.

The watch learns from the last day how many of a route's messages are normally confirmed, and how soon. It compares recent messages with that, once they're old enough to judge.

- A route is **silent** when its confirmations have stopped. It has sent enough since its newest confirmed message that 10 confirmations would be normal, and none has come. With no normal to go by, it takes 50 unanswered messages that are over an hour old.
- A route is **degraded** when confirmations still come, but over a quarter of the normal number are missing, and that's more than chance would explain.

## An example

These commands log 50 texts that a route called north accepted two hours ago, with no receipts, and start the watch on them. They need GNU `date`.

    stet build
    dir=$(mktemp -d)
    at=$(date -u -d '2 hours ago' +%FT%TZ)
    expires=$(date -u -d '2 hours' +%FT%TZ)
    line='{"at":"%s","route":"north","id":"p%s","message":"m%s","to":"+4477009001%s","expires":"%s"}\n'
    for n in $(seq 10 59); do printf "$line" $at $n $n $n $expires; done > $dir/sent.jsonl
    touch $dir/receipts.jsonl
    tmp/main --sent $dir/sent.jsonl --receipts $dir/receipts.jsonl --out $dir

The first screen shows that north is silent, and that 50 of its messages are worth resending. The columns from Judged to Fresh count only recent messages, and it has none.

    │Route            Status     Trend        Judged Confirmed Normal Fresh Resend │
    │north            silent     ············      0         0      ?     0     50 │

1. Press Enter to open north and see those messages.
2. Press `a` to acknowledge the trouble. North gets a tick for an hour, or until it recovers or gets worse.
3. Press `h` to hand the messages over. The watch says "Handed over batch 1: 50 messages".
4. Press `q` to quit, and run `cat $dir/outbox/batch-000001.jsonl` to see the batch that the gateway would take.

For a busier screen, run `tmp/main --demo`, which makes up a gateway.

## Watching a real gateway

Name the live logs with `--sent` and `--receipts`, and any that were rotated before you started with `--old-sent` and `--old-receipts`. Each can be repeated, and a compressed log has to be unpacked first. The watch saves its files in `watch-data`, unless `--out` names another folder.

By default it never takes under 90% confirmed to be normal, so lower `--least-normal` if your carriers really confirm less. `tmp/main --help` lists the other options, and `?` explains the screen.

| Key | What it does |
|-|-|
| Up, Down, Enter, Esc | These choose a route or a message, open it and go back. |
| a | This acknowledges the open route's trouble. |
| f | This switches between the messages that are worth resending and all of them. |
| s | This saves the open route's resend list as `resend-ROUTE.jsonl`, and hands nothing over. |
| h, H | `h` hands over the open route's list. On the first screen, `H` hands over those of all silent and degraded routes. |
| m | This hands over just the highlighted message, if you answer `y`. |
| b, r | `b` shows what became of each batch. If the gateway won't send one, take its file out of the outbox and release it with `r`, so that its texts can be handed over again. |
| l | This says why lines of the logs were skipped. |

Each log has one JSON object on a line. The sending log has a line for each part of a text, and `id` is the carrier's name for that part. A short text can leave out `part` and `parts`.

    {"at":"2027-01-08T09:00:00Z","route":"north","id":"7f3a","message":"m1","part":1,"parts":2,"to":"+447700900123","expires":"2027-01-08T13:00:00Z"}

A receipt's `at` has to be when it reached the gateway. Its status is `pending`, `delivered`, `failed`, `rejected` or `expired`.

    {"at":"2027-01-08T09:00:04Z","route":"north","id":"7f3a","status":"delivered"}

A batch or a saved list has a line for each message, whose reason is `failed` or `unconfirmed`. The gateway should check `expires`, and log each resend as a new message with `"replaces":"m1"`. The watch then knows that both are attempts at one text.

    {"message":"m1","route":"north","to":"+447700900123","expires":"2027-01-08T13:00:00.000Z","reason":"unconfirmed"}

[NOTES.md](NOTES.md) has the exact rules.

## Limits

- `h` and `H` don't ask first.
- They resend texts that arrived if the receipts are in a log that isn't named, or if the route is slower than `--window`, which is 15 minutes by default. The same goes for a receipt that was skipped, or lost in a rotation, so rotate logs by renaming them.
- A message that expires while a handover waits for the folder can still go in it.
- Ids have to be unique. If a delivered message's id is used again after a day, the new message can be handed over repeatedly.
- A watch that starts on an older or missing `batches.json` can hand a text over again, under a number that has been used.
- Each watch needs its own `--out` folder, and the outbox has to be an ordinary folder in it.
- A lone route with about 55 messages a day can go from silent to "learning" for some hours while it's still dead.
- A route whose messages all lack a part in the sending log looks idle.
- A malformed last line with no newline isn't reported.
- Long ids can hide the To column.
- A start takes memory for the whole log, and keeps it. A day of a million two-part messages takes about 5 seconds to load, 800 MB and a fifth of a core. Each such day leaves about 70 MB behind until a restart.

## What's proved, and what's only tested

These rules are proved for every input, unless the watch stops with an error. They start from the records that it has read, and go by the time when a refresh or an action began.

- **Receipts.** A message is delivered exactly when every part is confirmed, and a pending notice never undoes a final receipt. Receipts give the same fate if they come late, twice, or up to a day before their sending record. No message is forgotten while it's unexpired or under a day old.
- **Judging.** Messages that are too young to judge can't put a route in trouble or change what's normal. A route is silent or degraded exactly when its numbers pass the thresholds. If it has a normal, that counts at least `--least-normal` percent of the judged messages that have had time for its slowest confirmation. Learning what's normal, adding up the other numbers and the charts are only tested.
- **Resending.** A route's list has exactly its failed or overdue messages that are still worth resending, each once and with its own recipient. It never has an expired message, or a text that was seen to be delivered by any attempt. Once the logs have been read, the Resend count, the messages shown and the saved list agree. Choosing the age that's overdue is only tested, and so is a delivery that comes after its message was forgotten.
- **Handing over.** Nothing is saved as a list or handed over until the logs have been read again to their ends. A batch from `h` or `H` has exactly its routes' lists, and one from `m` has just the message that the watch asked about, after a yes. No batch has two attempts at one text, or a text that's waiting in a batch that the watch knows. It's only tested that the right routes are chosen, that `m` asks about the highlighted message, and that a batch is made whenever it should be.
- **Batches.** A file enters the outbox only once it's whole and on record. A batch's five counts follow its messages' states, and add up to its size. That the watch remembers its batches, through restarts, crashes and other watches, is only tested, and not sending a text twice depends on that.
- **Acknowledging.** A troubled route has a tick exactly when an acknowledgement still covers it. That's one under an hour old, with the trouble no worse. Silences are compared by their periods, and it's only tested that this amounts to comparing their messages. Keeping ticks through a restart is only tested too.

Parsing the logs, following them through rotation, writing JSON, the screen, the keys and their timing, the command line and the demo are only tested. Many of the tests draw random days and compare the watch with slow, plain models. As it runs, the watch refuses input that breaks its types' limits, and stops if an index or a sum that wasn't proved safe goes wrong.

To check all of this, run `stet prove --thorough` and `stet test --thorough --scripts`.
