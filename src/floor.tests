import tasks
import server/scenarios
import ./scenes {
  change, check_in, checksum, cut, decide, entry, judge, loaded, refusal, release, told, with_mill,
  withdraw, with_shop,
}

with scenarios

test "a machine is told what to load, and that a trial part comes first" {
  with_shop(shop => {
    reply = check_in(shop.mill, [loaded("A")], next: 100)
    expect told(reply) == "load B" and reply.json_at("needs_trial") == "true"
    expect reply.text_at("program.sha256") == checksum("B")
    expect told(check_in(shop.mill, [loaded("B")], next: 100)) == "make_trial B"
    expect told(check_in(shop.mill, [loaded("B")], next: 99)) == "load A"
  })
}

test "a machine stops at a part that no revision covers, and idles without a part" {
  with_shop(shop => {
    expect told(check_in(shop.mill, [loaded("A")], next: 0)) == "stop no_revision"
    expect told(check_in(shop.mill, [loaded("A")])) == "idle"
  })
}

test "only a machine checks in" {
  with_shop(shop => {
    for person in [shop.eve, shop.ida] { expect refusal(check_in(person, [])) == "403 wrong_role" }
  })
}

test "a part is only started with its own revision, once that's loaded" {
  with_shop(shop => {
    expect refusal(cut(shop.mill, 1)) == "409 not_loaded"
    _ = check_in(shop.mill, [loaded("A")])
    expect refusal(cut(shop.mill, 0)) == "409 no_revision"
    expect refusal(cut(shop.mill, 100, "B")) == "409 not_loaded"
    expect refusal(cut(shop.mill, 1, "B")) == "409 wrong_revision"
    expect refusal(cut(shop.ida, 1)) == "403 wrong_role"
    expect shop.ida.get("/parts?part_number=bracket").int_at("items.size") == 0
  })
}

test "a change that comes after a check-in stops the machine from using the old revision" {
  with_shop(shop => {
    expect told(check_in(shop.mill, [loaded("A"), loaded("B")], next: 50)) == "make_trial A"
    _ = change(shop.eve, "B", from: 50)
    expect refusal(cut(shop.mill, 50, "A")) == "409 wrong_revision"
  })
}

test "a machine is held at its trial part, and the part can be traced" {
  with_shop(shop => {
    _ = check_in(shop.mill, [loaded("A")])
    expect cut(shop.mill, 7).json_at("is_trial") == "true"
    expect refusal(cut(shop.mill, 8)) == "409 trial_pending"
    expect told(check_in(shop.mill, [loaded("A")], next: 8, fixtures: ["chuck"]))
      == "stop trial_pending"

    traced = shop.ida.get("/parts?part_number=bracket&serial=7")
    expect traced.text_at("items.0.machine") == "mill" and traced.text_at("items.0.revision") == "A"
    expect traced.json_at("items.0.fixtures") == `["vise"]`
    expect shop.ida.get("/parts?part_number=bracket&serial=8").int_at("items.size") == 0
  })
}

test "each part keeps all the fixtures of the report before it" {
  with_shop(shop => {
    shop.run_batch(shop.mill, [1])
    _ = check_in(shop.mill, [loaded("A")], fixtures: ["chuck", "clamp", "chuck"])
    _ = cut(shop.mill, 2)
    _ = check_in(shop.mill, [loaded("A")], fixtures: ["pallet"])

    traced = shop.ida.get("/parts?part_number=bracket")
    expect traced.json_at("items.0.fixtures") == `["vise"]`
    expect traced.json_at("items.1.fixtures") == `["chuck","clamp"]`
  })
}

test "when two machines ask for the same part at once, only one gets it" {
  with_shop(shop => {
    machines = [shop.mill, shop.lathe]
    for each in machines { _ = check_in(each, [loaded("A")]) }
    replies = simulate(only: [], () => tasks.map_index(2, i => cut(machines[i], 1)))
    expect replies.count(reply => reply.status() == 201) == 1
    loser = replies.find_where(reply => reply.status() != 201) else panic("one was refused")
    expect refusal(replies[loser]) == "409 already_made"
    expect told(check_in(machines[loser], [loaded("A")], next: 1)) == "stop already_made"
  })
}

test "a machine that asks for several parts at once only gets its trial part" {
  with_shop(shop => {
    _ = check_in(shop.mill, [loaded("A")])
    statuses = simulate(only: [], () => tasks.map_index(3, i => cut(shop.mill, i + 1).status()))
    expect statuses.sorted() == [201, 409, 409]
  })
}

test "a retry isn't told to go once the machine, or the part's program, has moved on" {
  with_shop(shop => {
    shop.run_batch(shop.mill, [1])
    retrying = shop.mill.with_header("idempotency-key", "part-2")
    for _ in 0..2 { expect cut(retrying, 2).status() == 201 }

    (event, reason) = each(
      ("edit", "unapproved_edit"),
      ("matching report", "already_made"),
      ("new revision", "already_made"),
    )

    _ = match event {
      "edit" => check_in(shop.mill, [loaded("A", text: "faster")])
      "matching report" => check_in(shop.mill, [loaded("A")])
      else => change(shop.eve, "B", from: 2, flags: true)
    }

    expect refusal(cut(retrying, 2)) == "409 {reason}"
    expect shop.ida.get("/machines").int_at("items.0.parts_made") == 2
  })
}

test "a trial part can be retried until it has been measured" {
  with_shop(shop => {
    _ = check_in(shop.mill, [loaded("A")])
    retrying = shop.mill.with_header("idempotency-key", "part-1")
    for _ in 0..2 { expect cut(retrying, 1).json_at("is_trial") == "true" }
    _ = judge(shop.ida, 1, each("accepted", "rejected"))
    expect refusal(cut(retrying, 1)) == "409 already_made"
  })
}

test "a retried check-in is told how things stand now, and isn't another report" {
  with_shop(shop => {
    shop.run_batch(shop.mill, [1])
    retrying = shop.mill.with_header("idempotency-key", "report")
    for _ in 0..2 {
      expect told(check_in(retrying, [loaded("A")], next: 2)) == "run A"
    }

    _ = cut(shop.mill, 2)
    expect told(check_in(retrying, [loaded("A")], next: 2)) == "stop already_made"
    _ = check_in(shop.mill, [loaded("A", text: "faster")])
    expect shop.doubtful_serials() == [2]
  })
}

test "a check-in can't be retried after one with another setup, but what it shows still counts" {
  with_shop(shop => {
    retrying = shop.mill.with_header("idempotency-key", "report")
    (text, fixture, reason) =
      each(("faster", "vise", "unapproved_edit"), ("", "chuck", "not_loaded"))
    _ = check_in(retrying, [loaded("A", text: text)], next: 2, fixtures: [fixture])
    _ = check_in(shop.mill, [loaded("A")])
    _ = release(shop.ida, "mill", 1)
    shop.run_batch(shop.mill, [1])

    expect refusal(check_in(retrying, [loaded("A", text: text)], next: 2, fixtures: [fixture]))
      == "409 check_in_due"
    expect refusal(cut(shop.mill, 2)) == "409 {reason}"
  })
}

test "a retry gets its first reply, marked as a repeat, even if the record has changed since" {
  with_shop(shop => {
    shop.run_batch(shop.mill, [1])
    retrying = shop.mill.with_header("idempotency-key", "part-2")
    first = cut(retrying, 2)
    expect first.body == shop.records_of(2).json_at("items.0")
    expect not first.contains("x-already-done")

    expect change(shop.eve, "B", from: 2, flags: true).status() == 201
    expect withdraw(shop.eve, 3).status() == 201
    expect decide(shop.ida, "use_as_is", [entry(2)]).status() == 201
    retry = cut(retrying, 2)
    expect retry.status() == 201 and retry.body == first.body
    expect retry.header("x-already-done") == "1"
  })
}

test "labels that differ in their case are different" {
  with_mill(loaded("A"), ["F"], shop => {
    expect shop.mill.get("/program?part_number=BRACKET&operation=10&serial=1").status() == 404
    expect told(check_in(shop.mill, [loaded("A")], next: 2, fixtures: ["f"])) == "make_trial A"
    renamed = Program { ..loaded("A"), revision: "a" }
    expect told(check_in(shop.mill, [renamed], fixtures: ["f"])) == "stop unapproved_edit"
    expect shop.doubtful_serials().is_empty()
  })
}
