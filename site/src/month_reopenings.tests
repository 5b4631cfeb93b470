// No scene can make a reopening with no bill, since the rules refuse one. So a fake answers here.
import test_server { TestRequest, TestResponse, text_response }
import test_tabs { css, open_tab }

type OldBooks {}

OldBooks is Server {
  fn handle(edit self, request: TestRequest) -> TestResponse? {
    response = text_response(200, try reply_to(request.path))
    TestResponse { ..response, headers: [("content-type", "application/json")] }
  }
}

fn reply_to(path: Str) -> Text? {
  match path {
    "/_calls/account/me" => """
      \{"name": "Ann", "role": "lab_manager", "labs": [], "openable_lab_ids": [], "has_books": true}
      """
    "/_calls/reports/month_list" => `["2027-01"]`
    "/_calls/reports/one" => """
      \{"month": "2027-01", "stage": "waiting", "currency": "EUR", "bought": 0, "factor": 0.75,
        "costs": \{"helium": 0, "recycling": 0}, "rows": []}
      """
    "/_calls/costs/read" => """
      \{"month": "2027-01", "currency": "EUR", "purchases": [], "terms": \{},
        "working_factor": 0.75, "may_edit": false}
      """
    "/_calls/checklist/read" => """
      \{"steps": [], "warnings": [], "may_close": false, "may_reopen": false, "reopenings": [
        \{"reason": "A typo", "signed": \{"name": "Fay", "at": "2027-02-03T12:00:00Z"}}]}
      """
    else => none
  }
}

test "a reopening from before bills were kept says so" with test_tabs, Server = OldBooks {} {
  expect open_tab("/months/2027-01").texts(css(".reopening > *"))
    == ["Reopened by Fay on Feb 3, 2027: A typo", "The bill that this took back wasn't kept."]
}
