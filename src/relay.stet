// The regional relay service, and how it's reached over HTTP.
import json { Json }
import web
import ./check_digit { Digit }
import ./message { Message }
import ./record { Category, Latitude, Longitude }

// `deferred` is anything but a final answer. The relay may or may not have the message.
pub type Reply =
  | acknowledged(receipt: Text)
  | rejected(reason: Text)
  | deferred(why: Text, pause: Duration)

pub port Relay {
  // Sends at most one request, since the caller counts each call against the relay's limit.
  submit(message: Message) within forever -> ok(Reply)
}

pub type HttpRelay { api: web.Client }

// `timeout` is how long a submission waits for its reply.
pub fn at(url: Url, timeout: Duration) -> HttpRelay {
  HttpRelay { api: web.Client { site: web.site(url), timeout } }
}

data Submission is Json {
  vessel: Text,
  latitude: Latitude,
  longitude: Longitude,
  category: Text,
  time: Text,
  check_digit: Digit,
}

pub HttpRelay is Relay {
  fn submit(self, message: Message) -> Relay.submit {
    body = json.encode(Submission {
      vessel: message.record.vessel_text(),
      latitude: message.record.latitude,
      longitude: message.record.longitude,
      category: message.record.category.name,
      time: message.record.time_text(),
      check_digit: message.record.check_digit,
    })

    // The key comes from the message alone, so it's the same in a later run.
    key = message.line().replace(" ", "/")

    // The client mustn't send a request again by itself, as it could on a connection that it
    // reused.
    headers: [(Str, Str)] = [("idempotency-key", key), ("connection", "close")]
    call = web.Request { method: "POST", headers, body: :json(body), effect: :once }
    sent = match message.kind {
      :alert => @api.send("/alerts", call)
      :cancellation => @api.send("/cancellations", call)
    }

    :response(response) = sent else return :ok(:deferred(sent.describe(), 0s))
    :ok(reply_in(response, Clock.now()))
  }
}

data Acknowledgment is Json { receipt: Text }
data Rejection is Json { reason: Text }

// A wrong address or a proxy can send a 200 or a 404 too. Taking the one for an acknowledgment or
// the other for a rejection would lose the message, so only the relay's own answers are final.
fn reply_in(response: web.Response, now: Moment) -> Reply {
  if response.status == 422 {
    rejection = json.decode<Rejection>(response.body) catch _ {
      return :rejected("no reason given")
    }

    return :rejected(rejection.reason)
  }

  if response.ok() {
    acknowledgment = json.decode<Acknowledgment>(response.body) catch _ {
      return :deferred("status {response.status} with no receipt", 0s)
    }

    return :acknowledged(acknowledgment.receipt)
  }

  :deferred("status {response.status}", response.retry_after(now) else 0s)
}
