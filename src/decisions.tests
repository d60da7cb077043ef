import tasks
import server/scenarios { kill, start }
import ./scenes {
  Shop, change, check_in, cut, decide, entry, judge, loaded, refusal, release, told, withdraw,
  with_line, with_mill,
}

with scenarios

test "a part that's used as it is goes on, but keeps its flag, and its machine stays held" {
  with_line(shop => {
    shop.spoil([2, 3, 4, 5])
    expect refusal(decide(shop.eve, "use_as_is", [entry(2), entry(3)])) == "403 wrong_role"
    decided = decide(shop.ida, "use_as_is", [entry(3), entry(2)], note: "within limits")
    expect decided.status() == 201 and decided.int_at("items.size") == 2
    for at, serial in [3, 2] {
      expect decided.json_at("items.{at}") == shop.records_of(serial).json_at("items.0")
      expect decided.json_at("items.{at}.is_open") == "false"
      expect decided.text_at("items.{at}.standing") == "free"
      expect decided.json_at("items.{at}.doubts") == `["unapproved_edit"]`
    }

    at = decided.text_at("items.0.decisions.0.sign_off.at")
    expect decided.json_at("items.0.decisions").replace(at, "")
      == `[{"decision":"use_as_is","sign_off":{"by":"ida","at":"","note":"within limits"}}]`
    expect shop.send_on(2) == "go" and shop.send_on(4) == "part_on_hold"
    expect refusal(cut(shop.mill, 6)) == "409 unapproved_edit"
  })
}

test "a scrapped serial goes no further, and a refused decision leaves every record as it was" {
  with_line(shop => {
    shop.spoil([2, 3, 4, 5])
    scrapped = decide(shop.ida, "scrap", [entry(4)])
    expect scrapped.text_at("items.0.standing") == "scrapped"
    expect shop.send_on(4) == "scrapped"
    listed = shop.ida.get("/parts?part_number=bracket").body

    refused = decide(shop.ida, "use_as_is", [entry(5), entry(4, times_flagged: 7), entry(9)])
    expect refusal(refused) == "409 scrapped"
    expect refused.text_at("message").starts_with("bracket serial 4, at operation 10")
    expect refusal(decide(shop.ida, "use_as_is", [entry(1, each(0, 1))])) == "409 not_doubtful"
    expect refusal(decide(shop.ida, "use_as_is", [entry(9), entry(4)])) == "404 not_found"
    expect refusal(decide(shop.ida, "use_as_is", [entry(4, operation: "20")])) == "404 not_found"
    expect decide(shop.ida, "use_as_is", [entry(5)], note: "").status() == 400
    expect decide(shop.ida, "use_as_is", []).status() == 400
    expect decide(shop.ida, "use_as_is", [entry(5), entry(5, each(1, 2))]).status() == 400
    expect decide(shop.ida, "keep", [entry(5)]).status() == 400

    kill()
    start([])
    expect shop.ida.get("/parts?part_number=bracket").body == listed
    expect shop.records_of(5).json_at("items.0.is_open") == "true"
    expect shop.records_of(5).json_at("items.0.decisions") == "[]"
  })
}

test "a scrap closes every record of its serial, and one request may list several of them" {
  with_line(shop => {
    _ = cut(shop.mill, 2)
    expect shop.send_on(2) == "go"
    shop.spoil([])
    _ = check_in(shop.lathe, [loaded("Z")])
    entries = [entry(2), entry(2, operation: "20")]
    expect decide(shop.ida, "scrap", entries[..each(1, 2)]).status() == 201
    traced = shop.records_of(2)
    expect traced.json_at("items.1.is_open") == "false"
    expect traced.text_at("items.1.standing") == "scrapped"
    expect refusal(decide(shop.ida, "use_as_is", entries[1..])) == "409 scrapped"
  })
}

test "a part that's flagged again is open again, and a late decision doesn't cover that" {
  with_line(shop => {
    _ = cut(shop.mill, 5)
    _ = change(shop.eve, "B", from: 5, flags: true)
    expect decide(shop.ida, "use_as_is", [entry(5)]).status() == 201
    expect change(shop.eve, "B", from: 3, flags: true).status() == 201
    expect shop.records_of(5).json_at("items.0.is_open") == "false"
    expect change(shop.eve, "C", from: 3, flags: true, cancels: true).status() == 201
    expect shop.records_of(5).json_at("items.0.is_open") == "true"
    expect shop.send_on(5) == "part_on_hold"

    expect refusal(decide(shop.ida, "use_as_is", [entry(5, each(1, 3))])) == "409 flags_changed"
    (decision, next) = each(("use_as_is", "go"), ("rework", "part_on_hold"))
    decided = decide(shop.ida, decision, [entry(5, times_flagged: 2)])
    expect [0, 1].map(at => decided.text_at("items.0.decisions.{at}.decision"))
      == ["use_as_is", decision]
    expect shop.send_on(5) == next
    expect told(check_in(shop.mill, [loaded("A")], next: 5))
      == if decision == "rework" { "load C" } else { "stop already_made" }
  })
}

test "a decision doesn't stand in for a verdict" {
  with_line(shop => {
    _ = check_in(shop.mill, [loaded("A")], fixtures: ["chuck"])
    shop.spoil([2])
    _ = check_in(shop.mill, [loaded("A")])
    _ = release(shop.ida, "mill", 1)
    (decision, before, after) =
      each(("use_as_is", "part_on_hold", "go"), ("scrap", "scrapped", "scrapped"))
    expect decide(shop.ida, decision, [entry(2)]).status() == 201
    expect shop.send_on(2) == before
    expect told(check_in(shop.mill, [loaded("A")], next: 3)) == "stop trial_pending"
    expect judge(shop.ida, 2, "accepted").status() == 201
    expect shop.send_on(2) == after
  })
}

test "a decision that races with a new flag leaves the part open" {
  with_line(shop => {
    shop.spoil([2])
    statuses = simulate(only: [], () => tasks.map_index(2, i => {
      if i == 0 { return decide(shop.ida, "use_as_is", [entry(2)]).status() }
      change(shop.eve, "B", from: 2, flags: true).status()
    }))

    expect statuses == [201, 201] or statuses == [409, 201]
    expect shop.send_on(2) == "part_on_hold"
  })
}

test "a rejected trial is reworked once, and the new attempt needs its own verdict" {
  with_line(shop => {
    _ = check_in(shop.mill, [loaded("A")], fixtures: ["chuck"])
    _ = cut(shop.mill, 2)
    _ = judge(shop.ida, 2, "rejected")
    expect refusal(cut(shop.mill, 2)) == "409 already_made"
    for _ in 0..each(1, 2) {
      expect decide(shop.ida, "rework", [entry(2)]).status() == 201
    }

    expect shop.send_on(2) == "part_on_hold"

    expect told(check_in(shop.mill, [loaded("A")], next: 2, fixtures: ["chuck"])) == "make_trial A"
    expect cut(shop.mill, 2).int_at("attempt") == 2
    expect refusal(judge(shop.ida, 2, "accepted")) == "409 not_a_pending_trial"
    expect judge(shop.ida, 2, "accepted", attempt: 3).status() == 404
    expect shop.send_on(2) == "part_on_hold"
    expect judge(shop.ida, 2, "accepted", attempt: 2).status() == 201
    expect shop.send_on(2) == "go"

    traced = shop.records_of(2)
    expect traced.int_at("items.size") == 3
    expect [0, 1, 2].map(at => traced.int_at("items.{at}.attempt")) == [1, 2, 1]
    expect traced.json_at("items.0.doubts") == `["rejected_trial"]`
    expect refusal(cut(shop.mill, 2)) == "409 already_made"
    expect refusal(decide(shop.ida, "rework", [entry(2)])) == "409 already_reworked"
    expect refusal(decide(shop.ida, "rework", [entry(2, attempt: 2)])) == "409 not_doubtful"
  })
}

test "a later decision withdraws an order for rework" {
  with_line(shop => {
    shop.spoil([2])
    _ = check_in(shop.mill, [loaded("A")])
    expect release(shop.ida, "mill", 1).status() == 201
    expect shop.send_on(2) == "part_on_hold"
    for decision in ["rework", "use_as_is"] {
      expect decide(shop.ida, decision, [entry(2)]).status() == 201
    }

    expect refusal(cut(shop.mill, 2)) == "409 already_made"
    expect shop.send_on(2) == "go"
  })
}

test "a rework gets past other waiting reworks, but not past an open record or a scrap" {
  with_line(shop => {
    _ = cut(shop.mill, 2)
    _ = shop.send_on(2)
    for operation in ["10", "20"] { _ = change(shop.eve, "B", 2, operation, flags: true) }
    _ = decide(shop.ida, "rework", [entry(2)])
    _ = check_in(shop.mill, [loaded("B")])
    retrying = shop.mill.with_header("idempotency-key", "rework")
    expect refusal(cut(retrying, 2, "B")) == "409 part_on_hold"

    is_scrapped = each(true, false)
    _ = decide(shop.ida, if is_scrapped { "scrap" } else { "rework" }, [entry(2, operation: "20")])
    if is_scrapped {
      expect refusal(cut(retrying, 2, "B")) == "409 scrapped"
    } else {
      for _ in 0..2 { expect cut(retrying, 2, "B").int_at("attempt") == 2 }
    }
  })
}

// Flags the mill's serial 2 by a change that's then taken back, which leaves a retry of it safe.
fn Shop.order_rework(self, attempt: Int) {
  for revision in ["B", "A"] {
    _ = change(@eve, revision, from: 2, flags: true, cancels: true)
  }

  earlier = List.filled_by(attempt - 1, at => entry(2, attempt - at, attempt: at + 1))
  if attempt > 1 { expect decide(@ida, "use_as_is", earlier).status() == 201 }
  expect decide(@ida, "rework", [entry(2, attempt: attempt)]).status() == 201
}

test "a retry can't pass for the rework of its own cut" {
  with_line(shop => {
    for attempt in 1..=2 {
      retrying = shop.mill.with_header("idempotency-key", "attempt-{attempt}")
      for _ in 0..2 { expect cut(retrying, 2).int_at("attempt") == attempt }
      shop.order_rework(attempt)
      expect refusal(cut(retrying, 2)) == "409 part_on_hold"
    }

    expect cut(shop.mill, 2).int_at("attempt") == 3
    retrying = shop.mill.with_header("idempotency-key", "attempt-{each(1, 2)}")
    expect refusal(cut(retrying, 2)) == "409 already_made"
  })
}

test "when two machines ask for the same rework at once, only one gets it" {
  with_line(shop => {
    _ = cut(shop.mill, 2)
    shop.order_rework(1)
    _ = check_in(shop.lathe, [loaded("A")])
    machines = [shop.mill, shop.lathe]
    replies = simulate(only: [], () => tasks.map_index(2, i => cut(machines[i], 2)))
    expect replies.map(reply => reply.status()).sorted() == [201, 409]
    expect shop.records_of(2).int_at("items.size") == 2
  })
}

test "an order for rework outlasts the withdrawal of the change that led to it" {
  with_mill(loaded("A"), ["F"], shop => {
    expect change(shop.eve, "B", from: 1, flags: true).status() == 201
    expect decide(shop.ida, "rework", [entry(1)]).status() == 201
    expect withdraw(shop.eve, 2).status() == 201
    expect shop.records_of(1).int_at("items.0.times_flagged") == 1
    expect shop.records_of(1).json_at("items.0.is_open") == "false"
    expect told(check_in(shop.mill, [loaded("A")], next: 1, fixtures: ["F"])) == "run A"

    expect decide(shop.ida, "use_as_is", [entry(1)]).status() == 201
    expect told(check_in(shop.mill, [loaded("A")], next: 1, fixtures: ["F"])) == "stop already_made"
  })
}

test "a doubt about an attempt that has been reworked can lead to a scrap, but not to a rework" {
  with_mill(loaded("A"), ["F"], shop => {
    expect change(shop.eve, "B", from: 1, flags: true).status() == 201
    expect decide(shop.ida, "rework", [entry(1)]).status() == 201
    _ = check_in(shop.lathe, [loaded("B")])
    expect cut(shop.lathe, 1, "B").int_at("attempt") == 2
    shop.spoil([])
    expect shop.records_of(1).int_at("items.0.times_flagged") == 2
    expect shop.records_of(1).json_at("items.0.is_open") == "true"

    first = decide(shop.ida, "rework", [entry(1, times_flagged: 2)])
    expect refusal(first) == "409 already_reworked"
    expect first.text_at("message")
      == "bracket serial 1, at operation 10 and attempt 1, has already been reworked."
    second = decide(shop.ida, "rework", [entry(1, attempt: 2)])
    expect refusal(second) == "409 not_doubtful"
    expect second.text_at("message")
      == "bracket serial 1, at operation 10 and attempt 2, has no flag."
    expect decide(shop.ida, "scrap", [entry(1, times_flagged: 2)]).status() == 201
  })
}

test "a refused decision doesn't use up its idempotency key" {
  with_mill(loaded("A"), ["F"], shop => {
    retrying = shop.ida.with_header("idempotency-key", "decision")
    expect refusal(decide(retrying, "use_as_is", [entry(1)])) == "409 not_doubtful"
    shop.spoil([])
    expect decide(retrying, "use_as_is", [entry(1)]).status() == 201
  })
}
