// What several modules' routes have in common.
import json
import server/http { Response }

// The limits of a write that may touch a great many rows.
pub const large_write = http.Options { cpu: 20s, memory: 1 << 30 }

// A refusal whose message has a label in it, which an Error's message can't hold. It has the shape
// that `http.coded_errors` gives to every other.
pub fn refusal(status: u16, code: Str, message: Str) -> Response {
  http.json(status, json.object().put("error", code).put("message", message).finish())
}
