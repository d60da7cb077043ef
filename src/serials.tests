import tasks
import server/scenarios
import ./scenes { change, check_in, cut, judge, loaded, refusal, release, told, with_line }

with scenarios

test "a flagged part goes no further, even once its machine is released" {
  with_line(shop => {
    shop.spoil([2, 3])
    expect shop.send_on(2) == "part_on_hold"
    traced = shop.records_of(2)
    expect traced.json_at("items.0.is_open") == "true"
    expect traced.text_at("items.0.standing") == "on_hold"

    _ = check_in(shop.mill, [loaded("A")])
    expect release(shop.ida, "mill", 1).status() == 201
    expect shop.send_on(3) == "part_on_hold"

    // The lathe is free to cut other serials, and a hinge with the same number isn't held.
    expect shop.send_on(4) == "go"
    _ = change(shop.eve, "A", from: 1, part_number: "hinge")
    _ = check_in(shop.lathe, [loaded("A", part_number: "hinge")])
    expect cut(shop.lathe, 2, part_number: "hinge").status() == 201
  })
}

test "a hold comes after already_made, and before what to load" {
  with_line(shop => {
    shop.spoil([2])
    expect told(check_in(shop.lathe, [], next: 2)) == "stop already_made"
    expect told(check_in(shop.lathe, [], next: 2, operation: "20")) == "stop part_on_hold"
    expect refusal(cut(shop.lathe, 2, "B", "20")) == "409 part_on_hold"
  })
}

test "a trial part is held until it's accepted, but not from its own retry" {
  with_line(shop => {
    _ = check_in(shop.mill, [loaded("A")], fixtures: ["chuck"])
    retrying = shop.mill.with_header("idempotency-key", "part-2")
    for _ in 0..2 { expect cut(retrying, 2).json_at("is_trial") == "true" }
    expect shop.send_on(2) == "part_on_hold"
    (outcome, next) = each(("accepted", "go"), ("rejected", "part_on_hold"))
    _ = judge(shop.ida, 2, outcome)
    expect shop.send_on(2) == next
  })
}

test "a retry isn't told to cut a serial that has since been put on hold" {
  with_line(shop => {
    _ = cut(shop.mill, 2)
    _ = check_in(shop.lathe, [loaded("A", "20")], fixtures: [each("vise", "chuck")])
    retrying = shop.lathe.with_header("idempotency-key", "part-2")
    expect cut(retrying, 2, operation: "20").status() == 201
    shop.spoil([])
    expect refusal(cut(retrying, 2, operation: "20")) == "409 part_on_hold"

    traced = shop.records_of(2)
    expect traced.text_at("items.1.part.operation") == "20"
    expect traced.json_at("items.1.doubts") == "[]" and traced.json_at("items.1.is_open") == "false"
    expect traced.text_at("items.1.standing") == "on_hold"
  })
}

test "a part that races with an edit at its last operation is either refused or held after it" {
  with_line(shop => {
    _ = cut(shop.mill, 2)
    replies = simulate(only: [], () => tasks.map_index(2, i => {
      if i == 0 { cut(shop.lathe, 2, operation: "20") } else { check_in(shop.mill, [loaded("Z")]) }
    }))

    if replies[0].status() == 201 {
      expect replies[0].text_at("standing") == "free"
    } else {
      expect refusal(replies[0]) == "409 part_on_hold"
    }

    expect shop.records_of(2).text_at("items.0.standing") == "on_hold"
  })
}
