# Coastal Relay Submitter
Checks a coast station's distress, urgency and safety messages, and submits them to a relay service within its limit. The most urgent goes first, and a cancellation never overtakes its alert.

## Running it
`stet release -o out/coastal-relay` builds it. Then, with RELAY_URL set to the relay's address:

    cat > inbox <<END
    235009876 50.75,-1.2 SAFETY 2027-01-07T07:10:00Z 6
    232001230 50.1234,-1.5 DISTRESS 2027-01-07T07:30:00Z 1
    CANCEL 232001230 50.1234,-1.5 DISTRESS 2027-01-07T07:30:00Z 1
    END
    out/coastal-relay inbox --limit 6 --log watch.log

That submits the distress alert, then its cancellation, and then the safety message. `--limit` is how many submissions the relay takes in a minute. With no file, it takes lines from standard input as they come, and runs until that ends.

A **record** has a nine-digit vessel number, a latitude and longitude in degrees, a category (DISTRESS, URGENCY or SAFETY), an RFC 3339 time, and the Luhn check digit of the vessel number. A malformed one is refused with a reason. To cancel a false alert, write CANCEL and repeat its record.

The **log** gets a line for each submission, and one when a message is acknowledged, rejected, deferred or withdrawn. Use the same log for every run, since it's how a run knows what earlier ones submitted. If a run is stopped, give the next one the same lines, and it skips those that were answered. Each run replaces the log with a fresh copy as it starts, so follow it with `tail -F`.

| Exit code | Meaning |
|-|-|
| 0 | Every message was acknowledged. |
| 1 | A message was refused, rejected or withdrawn, or standard input broke. The others were acknowledged. |
| 2 | It couldn't start, and submitted nothing. |
| 3 | The log couldn't be written, so it stopped. It lists the unfinished messages, as it does at Ctrl-C. |

## The relay's API
A message is a POST to /alerts or /cancellations, with an Idempotency-Key header that's the same whenever that message is sent:

    {"vessel":"232001230","latitude":50.123400,"longitude":-1.500000,"category":"distress","time":"2027-01-07T07:30:00Z","check_digit":1}

A 2xx with `{"receipt":"…"}` acknowledges it, and a 422 with `{"reason":"…"}` rejects it. Any other reply defers it, and so does none within `--timeout`, which is 30s by default. It's then submitted again after a pause, which lasts as long as a Retry-After header asks.

## What's proved
- The check-digit function accepts exactly the digit that Luhn's formula gives, and rejects a vessel number with any one digit changed. Only a record that passes it can be queued.
- A cancellation is submitted only if the relay has acknowledged its alert in this run, or the run began with that alert known as acknowledged. The cancellation of a rejected alert never stays in the queue.
- The message that's submitted is the queue's latest choice. That is never less urgent than another in the queue, or newer than another of its category and kind. A cancellation whose alert hasn't been filed doesn't count.
- A run counts each submission, and makes one only when the limiter has just allowed it. Given times that don't go backward, the limiter allows one only if it has counted fewer than the limit in the last minute.

## What's only tested
- Reading lines, records and the relay's replies, and that new lines are queued before each choice.
- That the limiter is given the right times, so that the relay sees no more than its limit.
- Pauses, resubmissions, exit codes, and that every message ends up answered or reported.
- Writing the log, and getting earlier runs' answers and submissions back from it, including after a kill, a power cut or a disk error.
