// Checks on a request that more than one group of routes makes.
import error
import json
import server/http

// A route that needs no body calls this first, so that it refuses what it would otherwise ignore.
pub fn check_is_empty(body: http.Body) {
  if not body.bytes.is_empty() and not is_empty_object(body.bytes) {
    fail error.bad_request("This request takes no body, or only an empty object.")
  }
}

fn is_empty_object(bytes: [u8]) -> Bool {
  json.try_decode<Map<Text, Int>>(bytes.utf8() else return false)?.size == 0
}
