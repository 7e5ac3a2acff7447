// Has each account's requests take turns. One request can hold a core, a database connection and
// hundreds of megabytes for seconds, so one account could otherwise hold all of them.
import error
import server/http { Order, Response, UsualOrder }
import server/slots

const max_running = 2

// This leaves a request half of its 30 s to run in.
const max_wait = 15s

pub data TakeTurns {}

pub TakeTurns is Order<Text> {
  fn answer(self, edit arrived: http.Arrived<Text>, steps: http.OrderSteps<Text>) -> Response {
    account = arrived.caller() else return UsualOrder {}.answer(edit arrived, steps)
    slots.run_when_free(account, () => max_running, max_wait, () => {
      UsualOrder {}.answer(edit arrived, steps)
    }) else fail error.new(429, "this account has too many requests waiting", code: "busy")
  }
}
