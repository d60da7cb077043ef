// What a refused check-in counts for, on the whole server. Most bodies are written by hand, since
// no encoder would send them.
import json
import sim
import server/scenarios
import ./names { Program }
import ./scenes {
  Flaw, Shop, change_to, check_in, checksum, cut, flawed_check_in, loaded, refusal, release, told,
  with_mill, with_shop,
}

with scenarios

// A name, and its value as JSON.
type Member = (Text, Text)

fn object_of(members: [Member]) -> Text {
  "\{{members.map(((name, value)) => "\"{name}\":{value}").join(",")}}"
}

fn fields_of(program: Program) -> List<Member> {
  Program { part_number, operation, revision, sha256 } = program
  [
    ("part_number", json.quote(part_number)),
    ("operation", json.quote(operation)),
    ("revision", json.quote(revision)),
    ("sha256", json.quote(sha256)),
  ]
}

fn with_value(members: [Member], name: Str, value: Str) -> List<Member> {
  members.map(member => if member.0 == name { (Text(name), Text(value)) } else { copy member })
}

fn programs_with(fields: [Member]) -> Member { ("programs", "[{object_of(fields)}]") }

// The members of a check-in that lists one program, with these fields.
fn listing(fields: [Member], fixtures: Str = `["F"]`) -> List<Member> {
  [programs_with(fields), ("fixtures", fixtures)]
}

// The mill sends these members as its check-in, which has to be refused.
fn Shop.send_refused(self, members: [Member]) {
  expect @mill.post("/check-ins", object_of(members)).status() == 400
}

// What comes of asking for this serial: "run", "trial" or the reason not to cut it.
fn Shop.ask_for(self, program: Program, serial: Int) -> Text {
  reply = cut(@mill, serial, program.revision, program.operation, program.part_number)
  if reply.status() != 201 { return refusal(reply) }
  if reply.json_at("is_trial") == "true" { "trial" } else { "run" }
}

fn Shop.edit_count(self) -> Int { @ida.get("/edits").int_at("items.size") }

test "an edit stops the machine and flags its parts, even if its check-in is refused" {
  with_shop(shop => {
    shop.run_batch(shop.mill, [1])
    with_used_key = shop.mill.with_header("idempotency-key", "used")
    expect cut(with_used_key, 2).status() == 201

    edited = [loaded("A", text: "faster")]
    if each(true, false) {
      expect check_in(shop.mill, edited, fixtures: [""]).status() == 400
    } else {
      expect refusal(check_in(with_used_key, edited)) == "409 key_reused"
    }

    expect refusal(cut(shop.mill, 3)) == "409 unapproved_edit"
    _ = check_in(shop.mill, [loaded("A")])
    expect shop.doubtful_serials() == [1, 2]
  })
}

test "a fixture change takes a trial, even if its check-in is refused" {
  with_shop(shop => {
    shop.run_batch(shop.mill, [1, 2])
    expect shop.mill.post("/check-ins", `{"fixtures":["chuck"]}`).status() == 400
    expect refusal(cut(shop.mill, 3)) == "409 not_loaded"
    expect told(check_in(shop.mill, [loaded("A")], next: 3, fixtures: [each("chuck", "vise")]))
      == "make_trial A"
    expect shop.doubtful_serials().is_empty()
  })
}

test "a refused check-in that shows nothing new neither stops the machine nor vouches for a part" {
  with_shop(shop => {
    shop.run_batch(shop.mill, [1])
    expect flawed_check_in(shop.mill, each(Flaw.all), [loaded("A")], "vise").status() == 400
    expect shop.mill.post("/check-ins", "not JSON").status() == 400
    expect cut(shop.mill, 2).json_at("is_trial") == "false"
    _ = check_in(shop.mill, [loaded("A", text: "faster")])
    expect shop.doubtful_serials() == [1, 2]
  })
}

test "a revision that's sent as a number is only an edit if it's spelled another way" {
  (label, respelled) = each(("1.1", "1.10"), ("2.0", "2"), ("2", "2.0"))
  program = loaded(label)
  with_mill(program, ["F"], shop => {
    shop.send_refused(listing(with_value(fields_of(program), "revision", label)))
    expect shop.edit_count() == 0 and shop.doubtful_serials().is_empty()
    expect shop.ask_for(program, 2) == "run"

    shop.send_refused(listing(with_value(fields_of(program), "revision", respelled)))
    expect shop.edit_count() == 1 and shop.doubtful_serials() == [1, 2]
    expect shop.ida.get("/edits").text_at("items.0.programs.0.revision") == respelled
  })
}

// Many of these are the same number, and some fit no Int or float.
fn draw_number() -> Text {
  sign = sim.one_of(["", "", "-"])
  whole = sim.one_of(["0", "1", "10", "99999999999999999999"])
  fraction = sim.one_of(["", "", ".0", ".1", ".10"])
  exponent = sim.one_of(["", "", "", "e0", "E0", "e+1", "e999"])
  "{sign}{whole}{fraction}{exponent}"
}

test "any number for any label stands for the label that's spelled the same" (_run: u64) {
  labels = List.filled_by(4, _ => draw_number())
  program = loaded(labels[2], labels[1], part_number: labels[0])
  with_mill(program, [labels[3]], shop => {
    var sent = copy labels
    for serial in [2, 3] {
      fields = fields_of(program).map(((name, value)) => {
        at = ["part_number", "operation", "revision"].find(name) else return (copy name, copy value)
        (copy name, copy sent[at])
      })

      shop.send_refused(listing(fields, "[{sent[3]}]"))
      is_edit = sent[..3] != labels[..3]
      expect shop.doubtful_serials() == if is_edit { [1, 2] } else { [] }
      expect shop.ask_for(program, serial)
        == if is_edit {
          "409 unapproved_edit"
        } else if sent != labels {
          "409 not_loaded"
        } else {
          "run"
        }

      sent[Sim.below(4)] = draw_number()
    }
  })
}

test "fixtures that aren't just the machine's own list take a new trial" {
  with_mill(loaded("A"), ["F"], shop => {
    values: List<Text> = each([`"G"`], [`"F"`], ["null"], ["[7]"], [`["G"]`, `["F"]`])
    shop.send_refused(
      [programs_with(fields_of(loaded("A")))] + values.map(value => (Text("fixtures"), copy value))
    )
    expect shop.ask_for(loaded("A"), 2) == "409 not_loaded"
    expect told(check_in(shop.mill, [loaded("A")], next: 2, fixtures: ["F"])) == "make_trial A"
  })
}

test "a refused check-in that repeats the machine's fixtures, or gives none, leaves them alone" {
  with_mill(loaded("A"), ["F"], shop => {
    repeated: List<Member> = List.filled(each(0, 2), ("fixtures", `["F"]`))
    shop.send_refused([programs_with(fields_of(loaded("A")))] + repeated)
    expect shop.ask_for(loaded("A"), 2) == "run"
  })
}

// A value for `fixtures` as JSON, and the labels that it lists, sorted, if it's a list of labels.
data FixtureValue { text: Text, labels: List<Text>? = none }

const fixture_values: List<FixtureValue> = [
  FixtureValue { text: `[]`, labels: [] },
  FixtureValue { text: `["F"]`, labels: ["F"] },
  FixtureValue { text: `["F","F"]`, labels: ["F"] },
  FixtureValue { text: `["G"]`, labels: ["G"] },
  FixtureValue { text: `["F","7"]`, labels: ["7", "F"] },
  FixtureValue { text: `[7,"F"]`, labels: ["7", "F"] },
  FixtureValue { text: `["(unreadable)"]`, labels: ["(unreadable)"] },
  FixtureValue { text: `[null]` },
  FixtureValue { text: `[""]` },
  FixtureValue { text: `["F",true]` },
  FixtureValue { text: `[["F"]]` },
  FixtureValue { text: `{"F":"F"}` },
  FixtureValue { text: `{}` },
  FixtureValue { text: `"F"` },
  FixtureValue { text: `7` },
  FixtureValue { text: `null` },
]

// What the mill may have mounted. Each is listed by one of those values or more.
const mounted_fixtures: List<List<Text>> = [[], ["F"], ["F", "7"], ["(unreadable)"]]

test "a trial outlasts a refused check-in just if each value lists the same fixtures" (_run: u64) {
  present = sim.one_of(mounted_fixtures)
  same = fixture_values.filter(value => value.labels == present.sorted())
  given = List.filled_by(Sim.below(4), _ => sim.one_of(sim.one_of([same, fixture_values])))
  with_mill(loaded("A"), present, shop => {
    var members: List<Member> = given.map(value => (Text("fixtures"), copy value.text))
    members.push(("next", "5"))
    members.insert(Sim.below(members.size + 1), programs_with(fields_of(loaded("A"))))
    shop.send_refused(members)

    is_changed = given.any(value => value.labels != present.sorted())
    expect shop.ask_for(loaded("A"), 2) == if is_changed { "409 not_loaded" } else { "run" }
    expect check_in(shop.mill, [loaded("A")], fixtures: present).status() == 200
    expect shop.ask_for(loaded("A"), 3) == if is_changed { "trial" } else { "run" }
    expect shop.edit_count() == 0
  })
}

test "an edit counts even if its body repeats a name" {
  with_mill(loaded("A"), ["F"], shop => {
    expect shop.ask_for(loaded("A"), 2) == "run"
    (good, edited) = (fields_of(loaded("A")), fields_of(loaded("A", text: "faster")))
    members: List<Member> = each(
      [programs_with(edited), ("next", "null"), ("next", "null")],
      [programs_with(edited), programs_with(good)],
      [programs_with(good), programs_with(edited)],
      [programs_with(edited + [("sha256", json.quote(checksum("A")))])],
    )

    shop.send_refused(members + [("fixtures", `["F"]`)])
    expect shop.ask_for(loaded("A"), 3) == "409 unapproved_edit"
    expect shop.doubtful_serials() == [1, 2]
  })
}

test "a program that gives two different values for a field is an edit" {
  fields = fields_of(loaded("A"))
  with_mill(loaded("A"), ["F"], shop => {
    shop.send_refused(listing(fields + [("revision", `"A"`)]))
    expect shop.edit_count() == 0

    ahead: List<Member> =
      each([("revision", `"X"`)], [("operation", `"20"`)], [("part_number", `"Z"`)])
    shop.send_refused(listing(ahead + fields))
    expect shop.edit_count() == 1 and shop.doubtful_serials() == [1]
    expect shop.ask_for(loaded("A"), 2) == "409 unapproved_edit"
  })
}

test "a program that can't be read is an edit, which reaches its operation's left-out parts" {
  with_shop(shop => {
    shop.run_batch(shop.mill, [1, 2])
    _ = check_in(shop.mill, [])
    (name, bad) =
      each(("revision", `""`), ("revision", "null"), ("sha256", json.quote("x{checksum("A")}")))
    fields = with_value(fields_of(loaded("A")), name, bad)
    for _ in 0..2 { shop.send_refused(listing(fields, fixtures: "[]")) }

    expect shop.doubtful_serials() == [1, 2] and shop.edit_count() == 1
    _ = check_in(shop.mill, [loaded("A")])
    expect release(shop.ida, "mill", 1).status() == 201
  })
}

test "a program that can't be read is an edit, even if what's recorded for it is approved" {
  (name, program) = each(
    ("sha256", Program { ..loaded("A"), sha256: "0".repeat(64) }),
    ("revision", loaded("(unreadable)")),
  )

  with_mill(program, ["F"], shop => {
    shop.send_refused(listing(with_value(fields_of(program), name, `""`)))
    expect shop.edit_count() == 1 and shop.doubtful_serials() == [1]
    expect shop.ask_for(program, 2) == "409 unapproved_edit"
  })
}

// A field's value as JSON, and what it stands for, or "?" if it can't be read.
type Value = (Text, Text)

// Half of the time these are just spellings of the field's own value.
fn draw_values(own: Str, other: Str) -> List<Value> {
  respelled = if own.size == 64 {
    json.quote(own.upper_ascii())
  } else if own.to_int() is some(number) {
    "{number}"
  } else {
    json.quote(own)
  }

  same: List<Value> = [(json.quote(own), own), (respelled, own)]
  if Sim.below(2) == 0 {
    return List.filled_by(1 + Sim.below(2), _ => sim.one_of(same))
  }

  others: List<Value> = [(json.quote(other), other), ("null", "?"), (`""`, "?")]
  List.filled_by(Sim.below(4), _ => sim.one_of(sim.one_of([same, others])))
}

test "a program is an edit unless each field has one approved value, in any order" (_run: u64) {
  own = Program { ..loaded("2"), sha256: sim.one_of([checksum("2"), "0".repeat(64)]) }
  other = sim.one_of(["20", "(unreadable)"])
  approved = [
    own,
    Program { ..own, part_number: other },
    Program { ..own, operation: other },
    Program { ..own, revision: other },
  ]

  values = [
    draw_values(own.part_number, other),
    draw_values(own.operation, other),
    draw_values(own.revision, other),
    draw_values(own.sha256, checksum("other")),
  ]

  var members = List<Member>()
  for at, (name, _) in fields_of(own) {
    for (value, _) in values[at] { members.insert(Sim.below(members.size + 1), (name, value)) }
  }

  members.insert(Sim.below(members.size + 1), ("feed", "9"))  // so that it's always refused
  meanings = values.map(given => Set.of(given.map(value => copy value.1)))
  is_edit = not approved.any(program => {
    Program { part_number, operation, revision, sha256 } = program
    meanings == [Text(part_number), operation, revision, sha256].map(one => Set.of([copy one]))
  })

  with_mill(own, ["F"], shop => {
    for program in approved[1..] {
      expect change_to(shop.eve, program, from: 100).status() == 201
    }

    // This leaves serial 1 out, so only an edit that may be to its own operation flags it.
    _ = check_in(shop.mill, [], fixtures: ["F"])
    shop.send_refused(listing(members))
    expect shop.edit_count() == if is_edit { 1 } else { 0 }
    expect shop.ask_for(own, 2) == if is_edit { "409 unapproved_edit" } else { "409 not_loaded" }
    is_flagged = is_edit and meanings[0].has(own.part_number) and meanings[1].has(own.operation)
    expect shop.doubtful_serials() == if is_flagged { [1] } else { [] }
  })
}
