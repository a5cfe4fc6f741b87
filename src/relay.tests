import client
import fake_net
import test_peers { Step, response_steps, with_peers }
import ./samples { alert, cancel }

with fake_net, Http = client.new_pool(quiet: true)

data Exchange { requests: List<Text>, reply: Reply }

// Submits the message to a relay that responds with these steps.
fn exchange(message: Message, steps: [Step]) -> Exchange {
  var requests = List<Text>()
  provider = at("http://relay:80", 30s)
  outcome = with_peers(
    5m,
    [test_peers.Server { port: 80 }],
    [],
    (_, received) => {
      requests.push(test_peers.read_http_message(edit received) else return [])
      copy steps
    },
    () => with Relay = provider { Relay.submit(message) },
  )
  some(:ok(reply)) = outcome.result else panic("the submission didn't end")
  expect requests.size == 1
  Exchange { requests, reply }
}

const fields = `{"vessel":"232001230","latitude":50.100000,"longitude":-1.500000,"category":"distress","time":"2027-03-01T07:00:00Z","check_digit":1}`

test "an alert and its cancellation have the same fields, but different paths and keys" {
  receipt = response_steps(10, 201, `{"receipt":"R-1"}`)
  key = "232001230/50.1,-1.5/DISTRESS/2027-03-01T07:00:00Z/1"

  first = exchange(alert(0, :distress), receipt).requests[0]
  expect first.starts_with("POST /alerts ") and first.ends_with("\r\n\r\n{fields}")
  expect first.contains("idempotency-key: {key}\r\n")

  second = exchange(cancel(alert(0, :distress)), receipt).requests[0]
  expect second.starts_with("POST /cancellations ") and second.ends_with("\r\n\r\n{fields}")
  expect second.contains("idempotency-key: CANCEL/{key}\r\n")
}

fn reply_to(delay_ms: Int, status: Int, body: Str) -> Reply {
  exchange(alert(0, :distress), response_steps(delay_ms, status, body)).reply
}

test reply_to {
  10, 200, `{"receipt":"R-1"}`              => :acknowledged("R-1")
  29_000, 201, `{"receipt":"R-1","more":1}` => :acknowledged("R-1")
  10, 422, `{"reason":"unknown vessel"}`    => :rejected("unknown vessel")
  10, 422, ""                               => :rejected("no reason given")
  10, 200, "<html>"                         => :deferred("status 200 with no receipt", 0s)
  10, 404, ""                               => :deferred("status 404", 0s)
  10, 429, ""                               => :deferred("status 429", 0s)
  10, 500, `{"receipt":"R-1"}`              => :deferred("status 500", 0s)
}

test "a reply that's too late, or never comes, defers the message" {
  expect reply_to(31_000, 201, `{"receipt":"R-1"}`) is :deferred(_, _)
  hang_up = Step { action: each(test_peers.Action.close, :reset) }
  expect exchange(alert(0, :distress), [hang_up]).reply is :deferred(_, _)
}

test "the relay can ask for a pause" {
  status = each(429, 503)
  response = "HTTP/1.1 {status} Busy\r\nretry-after: 90\r\ncontent-length: 0\r\n\r\n"
  expect exchange(alert(0, :distress), [test_peers.send(10, response)]).reply
    == :deferred("status {status}", 90s)
}
