// Refuses a query on any request to change something.
//
// No such route reads one. If it were ignored, `…/withdrawals?files=a.pdf` would withdraw every
// file.
import error
import server/http

// The usual order of refusals, with this one just after 401.
pub data NoQueryOnEdits {}

pub NoQueryOnEdits is http.Order<Text> {
  fn answer(self, edit arrived: http.Arrived<Text>, steps: http.OrderSteps<Text>) -> http.Response {
    arrived.require_path()
    route = arrived.require_route()
    if route.method is not "GET" | "HEAD" and has_query(arrived.request()) {
      arrived.require_caller()
      fail error.bad_request("this request takes no query", code: "unknown_name")
    }

    arrived.run(steps, route)
  }
}

fn has_query(request: http.Request) -> Bool {
  (_, query) = request.target().cut('?')
  query is some(text) and not text.is_empty()
}
