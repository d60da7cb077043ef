import tasks
import server/scenarios { kill, start }
import ./scenes {
  change, check_in, cut, decide, entry, judge, loaded, refusal, release, told, with_line,
}

with scenarios

test "a part that's used as it is goes on, but keeps its flag, and its machine stays held" {
  with_line(shop => {
    shop.spoil([2, 3, 4, 5])
    expect refusal(decide(shop.eve, "use_as_is", [entry(2), entry(3)])) == "403 wrong_role"
    decided = decide(shop.ida, "use_as_is", [entry(3), entry(2)], note: "within limits")
    expect decided.status() == 201 and decided.int_at("items.size") == 2
    for at, serial in [3, 2] {
      expect decided.json_at("items.{at}") == shop.records_of(serial).json_at("items.0")
      expect decided.json_at("items.{at}.is_open") == "false"
      expect decided.text_at("items.{at}.standing") == "free"
      expect decided.json_at("items.{at}.doubts") == `["unapproved_edit"]`
    }

    at = decided.text_at("items.0.decisions.0.sign_off.at")
    expect decided.json_at("items.0.decisions").replace(at, "")
      == `[{"decision":"use_as_is","sign_off":{"by":"ida","at":"","note":"within limits"}}]`
    expect shop.send_on(2) == "go" and shop.send_on(4) == "part_on_hold"
    expect refusal(cut(shop.mill, 6)) == "409 unapproved_edit"
  })
}

test "a scrapped serial goes no further, and a refused decision leaves every record as it was" {
  with_line(shop => {
    shop.spoil([2, 3, 4, 5])
    scrapped = decide(shop.ida, "scrap", [entry(4)])
    expect scrapped.text_at("items.0.standing") == "scrapped"
    expect shop.send_on(4) == "scrapped"
    listed = shop.ida.get("/parts?part_number=bracket").body

    refused = decide(shop.ida, "use_as_is", [entry(5), entry(4, times_flagged: 7), entry(9)])
    expect refusal(refused) == "409 scrapped"
    expect refused.text_at("message").starts_with("bracket serial 4, at operation 10")
    expect refusal(decide(shop.ida, "use_as_is", [entry(1, each(0, 1))])) == "409 not_doubtful"
    expect refusal(decide(shop.ida, "use_as_is", [entry(9), entry(4)])) == "404 not_found"
    expect refusal(decide(shop.ida, "use_as_is", [entry(4, operation: "20")])) == "404 not_found"
    expect decide(shop.ida, "use_as_is", [entry(5)], note: "").status() == 400
    expect decide(shop.ida, "use_as_is", []).status() == 400
    expect decide(shop.ida, "use_as_is", [entry(5), entry(5, each(1, 2))]).status() == 400
    expect decide(shop.ida, "keep", [entry(5)]).status() == 400

    kill()
    start([])
    expect shop.ida.get("/parts?part_number=bracket").body == listed
    expect shop.records_of(5).json_at("items.0.is_open") == "true"
    expect shop.records_of(5).json_at("items.0.decisions") == "[]"
  })
}

test "a scrap closes every record of its serial, and one request may list several of them" {
  with_line(shop => {
    _ = cut(shop.mill, 2)
    expect shop.send_on(2) == "go"
    shop.spoil([])
    _ = check_in(shop.lathe, [loaded("Z")])
    entries = [entry(2), entry(2, operation: "20")]
    expect decide(shop.ida, "scrap", entries[..each(1, 2)]).status() == 201
    traced = shop.records_of(2)
    expect traced.json_at("items.1.is_open") == "false"
    expect traced.text_at("items.1.standing") == "scrapped"
    expect refusal(decide(shop.ida, "use_as_is", entries[1..])) == "409 scrapped"
  })
}

test "a part that's flagged again is open again, and a late decision doesn't cover that" {
  with_line(shop => {
    _ = cut(shop.mill, 5)
    _ = change(shop.eve, "B", from: 5, flags: true)
    expect decide(shop.ida, "use_as_is", [entry(5)]).status() == 201
    expect change(shop.eve, "B", from: 3, flags: true).status() == 201
    expect shop.records_of(5).json_at("items.0.is_open") == "false"
    expect change(shop.eve, "C", from: 3, flags: true, cancels: true).status() == 201
    expect shop.records_of(5).json_at("items.0.is_open") == "true"
    expect shop.send_on(5) == "part_on_hold"

    expect refusal(decide(shop.ida, "use_as_is", [entry(5, each(1, 3))])) == "409 flags_changed"
    decided = decide(shop.ida, "use_as_is", [entry(5, times_flagged: 2)])
    expect decided.int_at("items.0.decisions.size") == 2 and shop.send_on(5) == "go"
  })
}

test "a decision doesn't stand in for a verdict" {
  with_line(shop => {
    _ = check_in(shop.mill, [loaded("A")], fixture: "chuck")
    shop.spoil([2])
    _ = check_in(shop.mill, [loaded("A")])
    _ = release(shop.ida, "mill", 1)
    (decision, before, after) =
      each(("use_as_is", "part_on_hold", "go"), ("scrap", "scrapped", "scrapped"))
    expect decide(shop.ida, decision, [entry(2)]).status() == 201
    expect shop.send_on(2) == before
    expect told(check_in(shop.mill, [loaded("A")], next: 3)) == "stop trial_pending"
    expect judge(shop.ida, 2, "accepted").status() == 201
    expect shop.send_on(2) == after
  })
}

test "a decision that races with a new flag leaves the part open" {
  with_line(shop => {
    shop.spoil([2])
    statuses = simulate(only: [], () => tasks.map_index(2, i => {
      if i == 0 { return decide(shop.ida, "use_as_is", [entry(2)]).status() }
      change(shop.eve, "B", from: 2, flags: true).status()
    }))

    expect statuses == [201, 201] or statuses == [409, 201]
    expect shop.send_on(2) == "part_on_hold"
  })
}
