// Tests of the whole server under faults and hostile callers.
import tasks
import server/access_test { Customer }
import server/request_search
import server/scenarios { Reply, TestClient, wait }
import ./scenes {
  admin, change, check_in, cut, decide, entry, judge, loaded, new_account, refusal, release,
  withdraw, with_server, with_shop,
}

with scenarios

fn cut_once(machine: TestClient, serial: Int) -> Reply {
  cut(machine.with_header("idempotency-key", "part-{serial}"), serial)
}

// `simulate` runs many times, with a crash, a power loss or a disk fault at each step in turn.
test "whatever fails, a part that was allowed is on record, and a retry doesn't count it twice" {
  with_shop(shop => {
    shop.run_batch(shop.mill, [1])
    replies = simulate(() => tasks.map_index(2, i => cut_once(shop.mill, i + 2)))
    for i, reply in replies {
      if reply.end is :status(201) {
        expect shop.ida.get("/parts?part_number=bracket&serial={i + 2}").int_at("items.size") == 1
      }
    }

    for serial in [2, 3] { expect cut_once(shop.mill, serial).status() == 201 }
    expect shop.ida.get("/machines").int_at("items.0.parts_made") == 3
  })
}

test "whatever fails, an edit that holds its machine flags its parts, with no other report" {
  with_shop(shop => {
    shop.run_batch(shop.mill, [1, 2])
    edited = [loaded("A", text: "faster")]
    reply = simulate(() => check_in(shop.mill, edited))
    is_held = shop.ida.get("/machines").text_at("items.0.edit_hold") == "edited"
    if reply.end is :status(200) { expect is_held }
    wait(11s)
    expect shop.doubtful_serials() == if is_held { [1, 2] } else { [] }

    _ = check_in(shop.mill, edited)
    expect shop.doubtful_serials() == [1, 2] and shop.ida.get("/edits").int_at("items.size") == 1
    expect refusal(cut(shop.mill, 3)) == "409 unapproved_edit"
  })
}

test "whatever fails, a decision covers all its parts or none, and a retry doesn't add another" {
  with_shop(shop => {
    shop.run_batch(shop.mill, [1, 2])
    shop.spoil([])
    retrying = shop.ida.with_header("idempotency-key", "decision")
    reply = simulate(() => decide(retrying, "use_as_is", [entry(1), entry(2)]))
    counts = [1, 2].map(serial => shop.records_of(serial).int_at("items.0.decisions.size"))
    expect counts == [1, 1] or (counts == [0, 0] and reply.end is not :status(201))

    expect decide(retrying, "use_as_is", [entry(1), entry(2)]).status() == 201
    expect shop.records_of(2).int_at("items.0.decisions.size") == 1
  })
}

test "whatever fails, a change is saved with its flags or not at all, and can be retried" {
  with_shop(shop => {
    shop.run_batch(shop.mill, [1, 2])
    retrying = shop.eve.with_header("idempotency-key", "change")
    reply = simulate(() => change(retrying, "B", from: 1, flags: true))
    is_entered = shop.eve.get("/schedules").int_at("items.0.changes.size") == 3
    if reply.end is :status(201) { expect is_entered }
    expect shop.doubtful_serials() == if is_entered { [1, 2] } else { [] }

    expect change(retrying, "B", from: 1, flags: true).int_at("number") == 3
    expect shop.records_of(2).int_at("items.0.times_flagged") == 1
  })
}

test "whatever fails, a withdrawal is saved with its flags or not at all, and can be retried" {
  with_shop(shop => {
    shop.run_batch(shop.mill, [1, 2])
    retrying = shop.eve.with_header("idempotency-key", "withdrawal")
    reply = simulate(() => withdraw(retrying, 1, flags: true))
    is_withdrawn = shop.eve.get("/schedules").json_at("items.0.changes.0.withdrawal") != "null"
    if reply.end is :status(201) { expect is_withdrawn }
    expect shop.doubtful_serials() == if is_withdrawn { [1, 2] } else { [] }

    expect withdraw(retrying, 1, flags: true).status() == 201
    expect shop.records_of(2).int_at("items.0.times_flagged") == 1
  })
}

// A server has one shop, so each "customer" is a crew in it, with a part number of its own. This
// goes through every route that writes, so that the next two tests have requests to start from.
fn set_up_crew(name: Str) -> Customer {
  (engineer, inspector) =
    (new_account("{name}-eng", "engineer"), new_account("{name}-qa", "inspector"))
  machine = new_account(name, "machine")
  _ = new_account("{name}-new", "machine")
  _ = admin().post("/accounts/{name}-new/key", "")
  _ = admin().delete("/accounts/{name}-new/key")

  _ = change(engineer, "A", from: 1, part_number: name)
  _ = change(engineer, "B", from: 100, part_number: name)
  expect withdraw(engineer, 2, part_number: name, note: "meant 1000").status() == 201
  _ = check_in(machine, [loaded("A", part_number: name)])
  _ = cut(machine, 1, part_number: name)
  _ = judge(inspector, 1, "accepted", part_number: name)
  _ = cut(machine, 2, part_number: name)
  for text in ["faster", ""] {
    _ = check_in(machine, [loaded("A", "10", text, name)], next: 3)
  }

  expect release(inspector, name, 1).status() == 201
  expect decide(inspector, "use_as_is", [entry(2, part_number: name)]).status() == 201
  _ = cut(machine, 3, part_number: name)  // This trial is left waiting for a verdict.

  // A second machine is left free to cut.
  spare = new_account("{name}-spare", "machine")
  _ = check_in(spare, [loaded("A", part_number: name)])
  _ = cut(spare, 4, part_number: name)
  _ = judge(inspector, 4, "accepted", part_number: name)
  _ = cut(spare, 5, part_number: name)
  _ = inspector.get("/parts?part_number={name}")
  _ = inspector.get("/doubtful-parts?machine={name}&edit_number=1")
  _ = machine.get("/program?part_number={name}&operation=10&serial=1")

  Customer {
    people: [admin(), inspector, engineer, machine, spare],
    refused: [
      (machine, "/* except /check-ins /parts /program /healthz"),
      (machine, "GET /parts"),
      (engineer, "POST DELETE /* except /changes /withdrawals"),
      (inspector, "POST DELETE /* except /verdicts /releases /decisions"),
      (admin(), "POST /* except /accounts/*"),
      (engineer, "/accounts/*"),
      (inspector, "/accounts/*"),
    ],
  }
}

test "each role is refused by the routes that aren't its own" {
  set_time_limit(5m)
  access_test.run(with_server, set_up_crew, [:shared("/*")])
}

test "no sequence of requests breaks a rule or gets a 500" (seed: request_search.Seed) {
  set_time_limit(5m)
  request_search.run(with_server, seed, set_up_crew)
}
