# Notes

## Open questions about the spec
- **What do the logs look like?** SPEC.md doesn't say, so both are JSON Lines, with one sending record for each part. A receipt names a part by its route and the carrier's id for it, which is taken to be unique on that route.
- **What if two final receipts for a part disagree?** "Delivered" wins whichever came first, since resending a text that arrived is the greater harm. After that "rejected" wins, then "expired", then "failed".
- **May a newer pending notice undo a final receipt?** SPEC.md only rules out an older one. Here none does, since carriers' clocks can't be trusted to order them.
- **What does "expired" mean?** Either the message's own expiry time has come, or the carrier said that a part expired. Both keep it off the resend list.

## Rules that must always hold
1. A message is delivered only when every one of its parts is confirmed.
2. A pending notice never undoes a final receipt.
3. A message's fate is the same whether its receipts come late, twice or before the sending record.
4. Messages that are too young to judge never count against a route.
5. An expired message never enters the resend list, and nor does one that was delivered.
6. An acknowledgement never hides trouble that has got worse, or that has come back after a recovery.
