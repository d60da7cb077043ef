import tasks
import server/scenarios { TestClient, kill, start }
import ./scenes {
  admin, change, check_in, checksum, cut, decide, entry, judge, loaded, new_account, refusal, told,
  withdraw, with_server, with_shop,
}

with scenarios

fn revision_for(client: TestClient, serial: Int) -> Text {
  client.get("/program?part_number=bracket&operation=10&serial={serial}").text_at("revision")
}

test "each serial gets the revision that was entered for it, even after a crash" {
  with_server(() => {
    (eve, mill) = (new_account("eve", "engineer"), new_account("mill", "machine"))
    expect change(eve, "A", from: 1).status() == 201
    expect change(eve, "B", from: 100).text_at("by") == "eve"
    kill()
    start([])
    expect [1, 99, 100, 5_000].all(n => revision_for(mill, n) == if n < 100 { "A" } else { "B" })
    expect mill.get("/program?part_number=bracket&operation=10&serial=0").status() == 404
    expect mill.get("/program?part_number=bracket&operation=20&serial=1").status() == 404
  })
}

test "a schedule shows what's in force, and every change" {
  with_server(() => {
    eve = new_account("eve", "engineer")
    for (revision, from) in [("A", 1), ("B", 1_000), ("B", 100)] { _ = change(eve, revision, from) }
    listed = eve.get("/schedules?part_number=bracket")
    expect listed.int_at("items.0.changes.size") == 3
      and listed.int_at("items.0.in_force.size") == 2
    expect listed.int_at("items.0.in_force.0.through_serial") == 99
    expect listed.int_at("items.0.in_force.1.from_serial") == 100
    expect eve.get("/schedules?part_number=brack").int_at("items.size") == 0
  })
}

test "each operation numbers its changes from 1, and a refused one takes no number" {
  with_server(() => {
    eve = new_account("eve", "engineer")
    expect change(eve, "A", from: 1).int_at("number") == 1
    expect change(eve, "A", from: 1, operation: "20").int_at("number") == 1
    expect change(eve, "B", from: 0).status() == 409
    second = change(eve, "B", from: 100)
    expect second.int_at("number") == 2

    listed = eve.get("/schedules")
    expect listed.int_at("items.0.changes.0.number") == 1
    expect listed.json_at("items.0.changes.1") == second.body
  })
}

test "a change is refused if it's malformed, redefines a revision or isn't an engineer's" {
  with_server(() => {
    eve = new_account("eve", "engineer")
    _ = change(eve, "A", from: 1)
    expect refusal(change(eve, "A", from: 5, sha256: checksum("other")))
      == "409 revision_has_other_checksum"
    expect change(eve, "B", from: -1).status() == 400
    expect change(eve, "", from: 5).status() == 400
    for role in ["machine", "inspector"] {
      expect refusal(change(new_account(role, role), "B", from: 5)) == "403 wrong_role"
    }

    expect revision_for(eve, 5) == "A"
  })
}

test "a change only covers parts that are already made if the engineer has them flagged" {
  with_shop(shop => {
    shop.run_batch(shop.mill, [4, 5, 8])
    expect refusal(change(shop.eve, "C", from: 8)) == "409 covers_made_parts"
    expect revision_for(shop.eve, 8) == "A"

    // These leave every part with the revision that it was made with.
    expect change(shop.eve, "C", from: 9, cancels: true).status() == 201
    expect change(shop.eve, "A", from: 2, cancels: true).status() == 201
    expect change(shop.eve, "C", from: 1, operation: "20").status() == 201
    expect shop.doubtful_serials().is_empty()

    expect change(shop.eve, "C", from: 5, flags: true).status() == 201
    expect shop.doubtful_serials() == [5, 8]
    flagged = shop.ida.get("/doubtful-parts")
    expect flagged.json_at("items.0.doubts") == `["superseded_revision"]`
    expect flagged.text_at("items.0.revision") == "A"
  })
}

test "a part is flagged once more by each change that gives it yet another revision" {
  with_shop(shop => {
    shop.run_batch(shop.mill, [5])

    // Going back to the part's own revision doesn't flag it, but leaving that again does.
    for (revision, from, times) in [
      ("B", 5, 1),
      ("B", 3, 1),
      ("C", 3, 2),
      ("A", 3, 2),
      ("C", 3, 3),
    ] {
      expect change(shop.eve, revision, from, flags: true, cancels: true).status() == 201
      flagged = shop.ida.get("/doubtful-parts")
      expect flagged.int_at("items.0.times_flagged") == times
      expect flagged.json_at("items.0.doubts") == `["superseded_revision"]`
    }

    _ = check_in(shop.mill, [loaded("A", text: "faster")])
    expect shop.ida.get("/doubtful-parts").int_at("items.0.times_flagged") == 4
  })
}

fn with_plan(plan: [(Str, Int)], scene: fn(TestClient)) {
  with_server(() => {
    eve = new_account("eve", "engineer")
    for (revision, from) in plan { expect change(eve, revision, from).status() == 201 }
    scene(eve)
  })
}

fn would_cancel(reply: scenarios.Reply, revision: Str, from: Int) -> Bool {
  refusal(reply) == "409 cancels_later_change"
    and reply.text_at("message") == "This would cancel revision {revision} from serial {from}."
}

test "a change only cancels the planned ones if the engineer says so" {
  with_plan([("A", 1), ("C", 500), ("D", 800)], eve => {
    expect would_cancel(change(eve, "B", from: 200), "C", 500)
    expect revision_for(eve, 200) == "A" and revision_for(eve, 500) == "C"
    expect eve.get("/schedules").int_at("items.0.changes.size") == 3

    expect change(eve, "B", from: 200, cancels: true).status() == 201
    expect revision_for(eve, 199) == "A" and [200, 500, 800].all(n => revision_for(eve, n) == "B")
    expect change(eve, "E", from: 300).status() == 201
    expect change(eve, "F", from: 900, cancels: true).status() == 201
  })
}

test "a refusal names the planned revision as it's spelled, and doesn't use up its key" {
  with_plan([("A", 1), (`C"é`, 500)], eve => {
    retrying = eve.with_header("idempotency-key", "change")
    expect would_cancel(change(retrying, "B", from: 200), `C"é`, 500)
    entered = change(retrying, "B", from: 200, cancels: true)
    expect entered.status() == 201 and entered.int_at("number") == 3
  })
}

test "a change at the same serial, to the same revision or for another operation cancels nothing" {
  with_plan([("A", 1), ("C", 500)], eve => {
    for from in [500, 400] { expect change(eve, "D", from).status() == 201 }
    expect change(eve, "B", from: 200, operation: "20").status() == 201
    expect would_cancel(change(eve, "B", from: 399), "D", 400)
  })
}

test "consent to flag made parts and consent to cancel don't stand in for each other" {
  with_plan([("A", 1), ("C", 500)], eve => {
    mill = new_account("mill", "machine")
    _ = check_in(mill, [loaded("C")])
    expect cut(mill, 500, "C").status() == 201
    for cancels in [false, true] {
      expect refusal(change(eve, "B", from: 200, cancels: cancels)) == "409 covers_made_parts"
    }

    expect refusal(change(eve, "A", from: 200, sha256: checksum("other")))
      == "409 revision_has_other_checksum"
    expect would_cancel(change(eve, "B", from: 200, flags: true), "C", 500)
    expect eve.get("/doubtful-parts").int_at("items.size") == 0

    expect change(eve, "B", from: 200, flags: true, cancels: true).status() == 201
    flagged = eve.get("/doubtful-parts")
    expect flagged.int_at("items.0.part.serial") == 500
    expect flagged.json_at("items.0.doubts") == `["superseded_revision"]`
  })
}

test "of two changes at once, the lower never cancels the higher" {
  with_plan([("A", 1)], eve => {
    statuses = simulate(only: [], () => tasks.map_index(2, i => {
      (if i == 0 { change(eve, "B", from: 200) } else { change(eve, "C", from: 500) }).status()
    }))

    expect statuses[1] == 201 and revision_for(eve, 500) == "C"
    expect (statuses[0], revision_for(eve, 200)) is (201, "B") | (409, "A")
  })
}

test "a withdrawn change stays in the list but doesn't apply, even after a crash" {
  with_plan([("A", 1)], eve => {
    entered = change(eve, "B", from: 100)
    expect entered.int_at("number") == 2 and entered.json_at("withdrawal") == "null"

    withdrawn = withdraw(new_account("ed", "engineer"), 2, note: "meant 1000")
    expect withdrawn.status() == 201 and withdrawn.int_at("number") == 2
    expect withdrawn.text_at("by") == "eve" and withdrawn.text_at("withdrawal.by") == "ed"
    expect withdrawn.text_at("withdrawal.note") == "meant 1000"
    expect revision_for(eve, 100) == "A"

    listed = eve.get("/schedules")
    expect listed.int_at("items.0.changes.size") == 2
    expect listed.json_at("items.0.changes.0.withdrawal") == "null"
    expect listed.json_at("items.0.changes.1") == withdrawn.body
    expect listed.int_at("items.0.in_force.size") == 1
    expect listed.text_at("items.0.in_force.0.revision") == "A"
    expect listed.int_at("items.0.in_force.0.from_serial") == 1
    expect listed.int_at("items.0.in_force.0.through_serial") == 999_999_999_999_999

    corrected = change(eve, "B", from: 1_000)
    expect corrected.status() == 201 and corrected.int_at("number") == 3
    before = eve.get("/schedules").body
    kill()
    start([])
    expect eve.get("/schedules").body == before
  })
}

test "a withdrawal brings back what its change cancelled, and a withdrawn change isn't planned" {
  with_plan([("A", 1), ("C", 200)], eve => {
    expect change(eve, "B", from: 100, cancels: true).status() == 201
    expect withdraw(eve, 3).status() == 201
    expect revision_for(eve, 199) == "A" and revision_for(eve, 200) == "C"
    expect would_cancel(change(eve, "B", from: 100), "C", 200)

    expect withdraw(eve, 2).status() == 201
    again = change(eve, "B", from: 100)
    expect again.status() == 201 and again.int_at("number") == 4
    expect revision_for(eve, 200) == "B"
  })
}

test "any change can be withdrawn, and a serial that no other covers then has no revision" {
  with_plan([("A", 1), ("B", 100), ("C", 200)], eve => {
    expect withdraw(eve, 2).status() == 201
    expect revision_for(eve, 150) == "A" and revision_for(eve, 200) == "C"

    expect withdraw(eve, 1).status() == 201
    expect eve.get("/program?part_number=bracket&operation=10&serial=150").status() == 404
    mill = new_account("mill", "machine")
    expect told(check_in(mill, [loaded("A")], next: 150)) == "stop no_revision"
    expect revision_for(eve, 200) == "C"
  })
}

test "only an engineer withdraws a change, and only one that's there and not yet withdrawn" {
  with_shop(shop => {
    for other in [shop.ida, shop.mill, admin()] {
      expect refusal(withdraw(other, 2)) == "403 wrong_role"
    }

    for (number, operation) in [(0, "10"), (3, "10"), (1, "99")] {
      expect refusal(withdraw(shop.eve, number, operation)) == "404 not_found"
    }

    expect withdraw(shop.eve, 2, note: "x".repeat(2_001)).status() == 400
    retrying = shop.eve.with_header("idempotency-key", "withdrawal")
    (first, retry) = (withdraw(retrying, 2), withdraw(retrying, 2))
    expect first.status() == 201 and first.text_at("withdrawal.note") == ""
    expect retry.status() == 201 and retry.body == first.body

    expect refusal(withdraw(shop.eve, 2, note: "again")) == "409 already_withdrawn"
    expect shop.eve.get("/schedules").json_at("items.0.changes.1") == first.body
    expect refusal(change(shop.eve, "B", from: 100, sha256: checksum("other")))
      == "409 revision_has_other_checksum"
  })
}

test "a machine that was told to try a withdrawn revision goes on with its old one" {
  with_shop(shop => {
    both = [loaded("A"), loaded("B")]
    _ = check_in(shop.mill, both)
    _ = cut(shop.mill, 1)
    expect judge(shop.ida, 1, "accepted").status() == 201
    expect told(check_in(shop.mill, both, next: 100)) == "make_trial B"

    expect withdraw(shop.eve, 2).status() == 201
    expect refusal(cut(shop.mill, 100, "B")) == "409 wrong_revision"
    expect told(check_in(shop.mill, both, next: 100)) == "run A"
    expect shop.ida.get("/edits").int_at("items.size") == 0
    made = cut(shop.mill, 100)
    expect made.status() == 201 and made.json_at("is_trial") == "false"
  })
}

test "a withdrawal flags and holds the parts that were cut under its change, and no others" {
  with_shop(shop => {
    _ = change(shop.eve, "B", from: 200)
    shop.run_batch(shop.mill, [99])
    _ = check_in(shop.mill, [loaded("B")])
    _ = cut(shop.mill, 100, "B")
    _ = judge(shop.ida, 100, "accepted")
    retrying = shop.mill.with_header("idempotency-key", "part")
    expect cut(shop.mill, 200, "B").status() == 201 and cut(retrying, 199, "B").status() == 201

    expect withdraw(shop.eve, 2, flags: true).status() == 201
    expect shop.doubtful_serials("?open=true") == [100, 199]
    expect shop.records_of(100).json_at("items.0.doubts") == `["superseded_revision"]`
    expect shop.send_on(100) == "part_on_hold"
    expect refusal(cut(retrying, 199, "B")) == "409 already_made"

    // This leaves serial 99 with no revision. The others lose theirs too, which is a new doubt.
    expect withdraw(shop.eve, 1, flags: true).status() == 201
    expect shop.doubtful_serials() == [99, 100, 199]
    expect shop.records_of(99).int_at("items.0.times_flagged") == 1
    expect shop.records_of(100).int_at("items.0.times_flagged") == 2
  })
}

test "a withdrawal takes no flag off, and only reopens a part by giving it yet another revision" {
  with_shop(shop => {
    shop.run_batch(shop.mill, [5])
    for revision in ["C", "D", "D"] {
      _ = change(shop.eve, revision, 5, flags: true, cancels: true)
    }

    expect decide(shop.ida, "use_as_is", [entry(5, times_flagged: 2)]).status() == 201

    // The part goes from D to D, to C, and back to its own.
    for (number, times, is_open) in [(5, 2, false), (4, 3, true), (3, 3, true)] {
      expect withdraw(shop.eve, number, flags: number == 4).status() == 201
      expect shop.records_of(5).int_at("items.0.times_flagged") == times
      expect shop.records_of(5).json_at("items.0.is_open") == "{is_open}"
    }
  })
}

test "a part that's asked for during a withdrawal is either refused or flagged" {
  with_shop(shop => {
    _ = check_in(shop.mill, [loaded("A"), loaded("B")])
    statuses = simulate(only: [], () => tasks.map_index(2, i => {
      (if i == 0 { withdraw(shop.eve, 2, flags: true) } else { cut(shop.mill, 100, "B") }).status()
    }))

    expect statuses[0] == 201 and statuses[1] is 201 | 409
    expect shop.doubtful_serials() == if statuses[1] == 201 { [100] } else { [] }
  })
}

test "of a part and a withdrawal that has no consent to flag it, only the first is taken" {
  with_shop(shop => {
    _ = check_in(shop.mill, [loaded("A"), loaded("B")])
    statuses = simulate(only: [], () => tasks.map_index(2, i => {
      (if i == 0 { withdraw(shop.eve, 2) } else { cut(shop.mill, 100, "B") }).status()
    }))

    expect statuses.sorted() == [201, 409] and shop.doubtful_serials().is_empty()
  })
}

test "a withdrawal only flags a made part, or flags it again, if the engineer says so" {
  with_plan([("A", 1)], eve => {
    mill = new_account("mill", "machine")
    _ = check_in(mill, [loaded("A")])
    expect cut(mill, 1).status() == 201
    expect refusal(withdraw(eve, 1)) == "409 covers_made_parts"
    expect eve.get("/doubtful-parts").int_at("items.size") == 0

    expect change(eve, "B", from: 1, flags: true).status() == 201
    expect withdraw(eve, 2).status() == 201
    expect refusal(withdraw(eve, 2)) == "409 already_withdrawn"
    expect refusal(withdraw(eve, 3)) == "404 not_found"
    expect refusal(withdraw(eve, 1)) == "409 covers_made_parts"
    expect eve.get("/schedules").json_at("items.0.changes.0.withdrawal") == "null"
    expect eve.get("/doubtful-parts").int_at("items.0.times_flagged") == 1

    expect withdraw(eve, 1, flags: true).status() == 201
    expect eve.get("/doubtful-parts").int_at("items.0.times_flagged") == 2
    expect refusal(withdraw(eve, 1)) == "409 already_withdrawn"
  })
}

test "of two withdrawals at once, one is taken and listed" {
  with_plan([("A", 1), ("B", 100)], eve => {
    replies = simulate(only: [], () => tasks.map_index(2, i => withdraw(eve, 2, note: "{i}")))
    taken = if replies[0].status() == 201 { 0 } else { 1 }
    expect refusal(replies[1 - taken]) == "409 already_withdrawn"
    expect eve.get("/schedules").text_at("items.0.changes.1.withdrawal.note") == "{taken}"
  })
}
