# Notes

## Open questions
1. **What is the station's record format?** SPEC.md names the fields, but not their layout or the check digit's formula. I chose one line of text for each record, and Luhn's formula over the vessel number. A slip in the position or the time is caught only if it's out of range.
2. **What is the relay's API?** SPEC.md gives none, so I chose a small one. It has no sign-in. It needs the relay to recognize a repeat by its idempotency key, and to answer a repeat as it answered the first.
3. **Should the station ever give up on a message?** It doesn't, since that would let a less urgent one go first. So a message that the relay neither acknowledges nor rejects holds up those behind it, until the operator stops the run.
4. **Should a false alert be sent if it's canceled while it still waits?** It is, and its cancellation follows, since SPEC.md withdraws a cancellation only when the alert is rejected.
5. **How urgent is a cancellation?** It has its alert's category, and goes after the alerts of that category, so that calling off a false distress never delays a real one.

## Rules that must always hold
1. A cancellation is never submitted before the relay has acknowledged its alert. If the alert was rejected, the cancellation is withdrawn.
2. No waiting message goes behind a less urgent one, and within a category the oldest goes first.
3. A record is accepted only if its check digit is the computed one, so one wrong digit in a vessel number never gets through.
4. The relay never gets more than its limit in any minute.
5. No message is dropped in silence: the relay answers it, or the operator is told why not.
6. Every acknowledgment is in the watch officer's log, and the log shows none that the relay didn't give.
