# Notes

## Open questions
1. **What is the station's record format?** SPEC.md names the fields, but not their layout or the check digit's formula. I chose one line of text for each record, and Luhn's formula over the vessel number. A slip in the position or the time is caught only if it's out of range.
2. **What is the relay's API?** SPEC.md gives none, so I chose a small one. It has no sign-in. It needs the relay to recognize a repeat by its idempotency key, and to answer a repeat as it answered the first.
3. **Should the station ever give up on a message?** It doesn't, since that would let a less urgent one go first. So a message that the relay neither acknowledges nor rejects holds up those behind it, until the operator stops the run.
4. **Should a false alert be sent if it's canceled while it still waits?** It is, and its cancellation follows, since SPEC.md withdraws a cancellation only when the alert is rejected.
5. **How urgent is a cancellation?** It has its alert's category, and goes after the alerts of that category, so that calling off a false distress never delays a real one.
6. **Should submissions go on if the log can't be written?** They don't, since acknowledgments would go unrecorded and a later run could exceed the limit. The run stops, and lists what's unfinished.
7. **Does a resubmission go before everything else?** It keeps its place, so it goes first unless a message that outranks it has been filed since. Putting it ahead of that one would break rule 2.

## Rules that must always hold
1. A cancellation is never submitted before the relay has acknowledged its alert. If the alert was rejected, the cancellation is withdrawn.
2. No waiting message goes behind a less urgent one, and within a category the oldest goes first.
3. A record is accepted only if its check digit is the computed one, so one wrong digit in a vessel number never gets through.
4. The relay never gets more than its limit in any minute.
5. No message is dropped in silence: the relay answers it, or the operator is told why not.
6. Every acknowledgment is in the watch officer's log, and the log shows none that the relay didn't give.

## Other rules
- One message is in flight at a time. A slow reply holds up the next, for as long as `--timeout`, and lines that are typed meanwhile are checked once it ends.
- Lines that come within 50 ms of each other are ordered together, for up to a second. A named file is read whole first.
- Messages of the same category, kind and time go in the order of filing. A cancellation's age is its alert's.
- A message is identified by all its fields, however they're spelled. One that's already waiting or answered isn't queued again, so a rejection is final until the record is changed.
- Words may be in either case, and blank lines are skipped. A position has up to six decimals. A time may have any offset, and may be in the future.
- A cancellation may be filed before its alert. If the input ends with that alert neither waiting nor acknowledged, the cancellation is withdrawn. So to cancel an alert that a stopped run left unanswered, file both.
- Every attempt counts against the limit, even one that couldn't connect, until 61 seconds after it ended.
- After a deferral, nothing is submitted for 1, 2, 4 and then 8 seconds, or for as long as the relay asks if that's longer, up to a day. A new run doesn't keep an earlier run's pause.
- The limit holds across runs that use the same log, unless the date is set forward between them. A run refuses to start while another has the log.
- A run copies the log as it starts, so it needs room for that, and permission to write in the log's folder.
- A damaged line in the log is reported at the start of each run, and ignored. Moving or editing the log during a run stops the run.
- Waiting messages aren't saved. A run that's killed, or loses power, can't list them.
