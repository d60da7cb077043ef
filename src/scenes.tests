// Helpers for the tests that run the real server on a simulated network, disk and clock.
import codec
import json
import sha256
import server/scenarios { Reply, TestClient, as_user }
import ./main
import ./names { PartId, Program }

const admin_token = "the-admin-token-for-tests"

pub fn with_server(scene: fn()) {
  scenarios.run(main.main, settings: ["ADMIN_TOKEN={admin_token}"], scene)
}

pub fn with_key(name: Str, key: Str) -> TestClient {
  as_user(name).with_header("authorization", "Bearer {key}")
}

pub fn admin() -> TestClient { with_key("admin", admin_token) }

pub fn new_account(name: Str, role: Str) -> TestClient {
  reply = admin().post("/accounts", json.object().put("name", name).put("role", role).finish())
  with_key(name, reply.text_at("key"))
}

// A refusal's status and code, as in "409 taken".
pub fn refusal(reply: Reply) -> Text { "{reply.status()} {reply.text_at("error")}" }

// The checksum of a made-up program. Any `text` but the default stands for an edit.
pub fn checksum(revision: Str, text: Str = "") -> Text {
  codec.hex(sha256.sha256("{revision}:{text}"))
}

// A part is a bracket, unless a test says otherwise.
pub fn change(
  by: TestClient,
  revision: Str,
  from: Int,
  operation: Str = "10",
  sha256: Str? = none,
  flags: Bool = false,
  cancels: Bool = false,
  part_number: Str = "bracket",
) -> Reply {
  body = json.object()
    .put("part_number", part_number)
    .put("operation", operation)
    .put("from_serial", from)
    .put("revision", revision)
    .put("sha256", sha256 else checksum(revision))
    .put("flag_made_parts", flags)
  by.post(
    "/changes",
    (if cancels { body.put("cancel_later_changes", true) } else { body }).finish(),
  )
}

pub fn change_to(by: TestClient, program: Program, from: Int) -> Reply {
  Program { part_number, operation, revision, sha256 } = program
  change(by, revision, from, operation, sha256, part_number: part_number)
}

pub fn withdraw(
  by: TestClient,
  number: Int,
  operation: Str = "10",
  part_number: Str = "bracket",
  note: Str? = none,
  flags: Bool = false,
) -> Reply {
  var body = json.object()
    .put("part_number", part_number)
    .put("operation", operation)
    .put("change_number", number)
  if flags { body = body.put("flag_made_parts", true) }
  by.post("/withdrawals", (if note is some(text) { body.put("note", text) } else { body }).finish())
}

// Eve is an engineer, Ida is an inspector, and the others are machines.
pub data Shop { eve: TestClient, ida: TestClient, mill: TestClient, lathe: TestClient }

fn with_accounts(scene: fn(Shop)) {
  with_server(() => {
    (eve, ida) = (new_account("eve", "engineer"), new_account("ida", "inspector"))
    (mill, lathe) = (new_account("mill", "machine"), new_account("lathe", "machine"))
    scene(Shop { eve, ida, mill, lathe })
  })
}

// Operation 10 uses revision A from serial 1 and B from 100. Operation 20 uses A from serial 1.
pub fn with_shop(scene: fn(Shop)) {
  with_accounts(shop => {
    for (operation, revision, from) in [("10", "A", 1), ("10", "B", 100), ("20", "A", 1)] {
      expect change(shop.eve, revision, from, operation).status() == 201
    }

    scene(shop)
  })
}

pub fn loaded(
  revision: Str,
  operation: Str = "10",
  text: Str = "",
  part_number: Str = "bracket",
) -> Program {
  Program { part_number, operation, revision, sha256: checksum(revision, text) }
}

data CheckIn is json.Json { programs: List<Program>, fixtures: List<Text>, next: PartId? }

// `next` is a serial of this part number, at this operation.
pub fn check_in(
  by: TestClient,
  programs: [Program],
  next: Int? = none,
  fixtures: List<Text> = ["vise"],
  operation: Str = "10",
  part_number: Str = "bracket",
) -> Reply {
  part = next.map(serial => PartId { part_number, operation, serial })
  by.post("/check-ins", json.encode(CheckIn { programs, fixtures, next: part }))
}

// What may be wrong with a check-in, without changing what it says is loaded and mounted.
pub type Flaw =
  | mistyped_serial
  | unknown_field
  | repeated_names
  | not_utf8
  | upper_case_checksums
  | numbers_for_operations
  | too_many_programs

pub fn flawed_check_in(by: TestClient, flaw: Flaw, programs: [Program], fixture: Str) -> Reply {
  padding = List.filled(if flaw is :too_many_programs { 200 } else { 0 }, loaded("A"))
  var body = json.encode(CheckIn { programs: padding + programs, fixtures: [fixture], next: none })
  match flaw {
    :mistyped_serial => body = `{"next":{"serial":"SN-4"},` + body[1..]
    :unknown_field => body = `{"firmware":2,` + body[1..]
    :repeated_names => {
      ahead = "\"programs\":[],\"fixtures\":[{json.quote(fixture)}]"
      body = "\{{ahead},{body[1..body.size - 1]},\"programs\":[]}"
    }
    :not_utf8 => {
      latin_1 = concat([`{"next":{"part_number":"`, [u8(0xd8)], `"},`, body[1..]])
      as_json = by.with_header("content-type", "application/json")
      return as_json.call_with_bytes("POST", "/check-ins", latin_1)
    }
    :upper_case_checksums => for each in programs {
      body = body.replace(each.sha256, each.sha256.upper_ascii())
    }
    :numbers_for_operations => for each in programs {
      body = body.replace("\"{each.operation}\"", each.operation)
    }
    :too_many_programs => {}
  }

  by.post("/check-ins", body)
}

// A check-in's instruction in brief, as in "load B" or "stop no_revision".
pub fn told(reply: Reply) -> Text {
  match reply.text_at("action") {
    "idle" => "idle"
    "stop" => "stop {reply.text_at("reason")}"
    else => "{reply.text_at("action")} {reply.text_at("program.revision")}"
  }
}

fn about_part(serial: Int, operation: Str, part_number: Str) -> json.Writer {
  json.object().put("part", PartId { part_number, operation, serial })
}

pub fn cut(
  by: TestClient,
  serial: Int,
  revision: Str = "A",
  operation: Str = "10",
  part_number: Str = "bracket",
) -> Reply {
  by.post("/parts", about_part(serial, operation, part_number).put("revision", revision).finish())
}

pub fn judge(
  by: TestClient,
  serial: Int,
  outcome: Str,
  operation: Str = "10",
  part_number: Str = "bracket",
  attempt: Int? = none,
) -> Reply {
  body = about_part(serial, operation, part_number).put("outcome", outcome).put("note", "measured")
  by.post("/verdicts", (if attempt is some(n) { body.put("attempt", n) } else { body }).finish())
}

// Has the machine cut these serials with revision A, the first as a trial that's accepted.
pub fn Shop.run_batch(self, machine: TestClient, serials: [Int]) {
  _ = check_in(machine, [loaded("A")])
  for at, serial in serials {
    expect cut(machine, serial).status() == 201
    if at == 0 { expect judge(@ida, serial, "accepted").status() == 201 }
  }
}

// The machine reports this setup, and has serial 1 accepted as its trial.
fn Shop.pass_trial(self, machine: TestClient, program: Program, fixtures: List<Text>) {
  Program { part_number, operation, revision, .. } = program
  expect check_in(machine, [program], fixtures: fixtures).status() == 200
  expect cut(machine, 1, revision, operation, part_number).json_at("is_trial") == "true"
  expect judge(@ida, 1, "accepted", operation, part_number).status() == 201
}

// The only change gives this program from serial 1, and the mill has passed its trial with it.
pub fn with_mill(program: Program, fixtures: List<Text>, scene: fn(Shop)) {
  with_accounts(shop => {
    expect change_to(shop.eve, program, from: 1).status() == 201
    shop.pass_trial(shop.mill, program, fixtures)
    scene(shop)
  })
}

// The mill is ready to cut operation 10, and the lathe operation 20. Each has passed its trial, and
// has then made a matching report.
pub fn with_line(scene: fn(Shop)) {
  with_shop(shop => {
    for (machine, operation) in [(shop.mill, "10"), (shop.lathe, "20")] {
      shop.pass_trial(machine, loaded("A", operation), ["vise"])
      _ = check_in(machine, [loaded("A", operation)])
    }

    scene(shop)
  })
}

// The mill cuts these serials, and then reports an edit.
pub fn Shop.spoil(self, serials: [Int]) {
  for serial in serials { expect cut(@mill, serial).status() == 201 }
  expect told(check_in(@mill, [loaded("A", text: "faster")])) == "stop unapproved_edit"
}

// The lathe checks in for operation 20 of this serial and asks for it. That's "go" or the reason
// not to, which has to be the same both times.
pub fn Shop.send_on(self, serial: Int) -> Text {
  instruction = told(check_in(@lathe, [loaded("A", "20")], serial, operation: "20"))
  reply = cut(@lathe, serial, operation: "20")
  if instruction == "run A" and reply.status() == 201 { return "go" }
  expect refusal(reply) == instruction.replace("stop", "409")
  reply.text_at("error")
}

pub data Entry { part: PartId, attempt: Int?, times_flagged: Int }
data NewDecision is json.Json { decision: Text, note: Text, parts: List<Entry> }

pub fn entry(
  serial: Int,
  times_flagged: Int = 1,
  operation: Str = "10",
  part_number: Str = "bracket",
  attempt: Int? = none,
) -> Entry {
  Entry { part: PartId { part_number, operation, serial }, attempt, times_flagged }
}

pub fn decide(by: TestClient, decision: Str, parts: [Entry], note: Str = "measured") -> Reply {
  by.post("/decisions", json.encode(NewDecision { decision, note, parts }))
}

pub fn Shop.records_of(self, serial: Int) -> Reply {
  @ida.get("/parts?part_number=bracket&serial={serial}")
}

pub fn Shop.doubtful_serials(self, query: Str = "") -> List<Int> {
  listed = @ida.get("/doubtful-parts{query}")
  List.filled_by(listed.int_at("items.size"), at => listed.int_at("items.{at}.part.serial"))
}

pub fn release(by: TestClient, machine: Str, edit_number: Int) -> Reply {
  by.post(
    "/releases",
    json.object().put("machine", machine).put("edit_number", edit_number).finish(),
  )
}
