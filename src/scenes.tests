// Helpers for the tests that run the real server on a simulated network, disk and clock.
import codec
import json
import sha256
import server/scenarios { Reply, TestClient, as_user }
import ./main

const admin_token = "the-admin-token-for-tests"

pub fn with_server(scene: fn()) {
  scenarios.run(main.main, settings: ["ADMIN_TOKEN={admin_token}"], scene)
}

pub fn with_key(name: Str, key: Str) -> TestClient {
  as_user(name).with_header("authorization", "Bearer {key}")
}

pub fn admin() -> TestClient { with_key("admin", admin_token) }

pub fn new_account(name: Str, role: Str) -> TestClient {
  reply = admin().post("/accounts", json.object().put("name", name).put("role", role).finish())
  with_key(name, reply.text_at("key"))
}

// A refusal's status and code, as in "409 taken".
pub fn refusal(reply: Reply) -> Text { "{reply.status()} {reply.text_at("error")}" }

// The checksum of a made-up program. Any `text` but the default stands for an edit.
pub fn checksum(revision: Str, text: Str = "") -> Text {
  codec.hex(sha256.sha256("{revision}:{text}"))
}

// Every part in these tests is a bracket.
pub fn change(
  by: TestClient,
  revision: Str,
  from: Int,
  operation: Str = "10",
  text: Str = "",
) -> Reply {
  body = json.object()
    .put("part_number", "bracket")
    .put("operation", operation)
    .put("from_serial", from)
    .put("revision", revision)
    .put("sha256", checksum(revision, text))
  by.post("/changes", body.finish())
}
