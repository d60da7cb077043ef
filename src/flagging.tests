import runtime
import tasks
import server/scenarios { kill, start, wait }
import ./scenes { Shop, check_in, cut, judge, loaded, refusal, release, told, with_shop }

with scenarios

// A scene's shortage is too deep for the store's reserve, so the mill makes room for its stop by
// no longer listing ten long fixtures. There's none for its flags.
fn Shop.report_edit_while_full(self) {
  _ = check_in(@mill, [loaded("A")], fixtures: List.filled_by(10, n => n.zero_pad(100)))
  expect cut(@mill, 1).status() == 201 and judge(@ida, 1, "accepted").status() == 201
  for serial in 2..=60 { expect cut(@mill, serial).status() == 201 }

  runtime.simulate_memory_shortage(true)
  expect told(check_in(@mill, [loaded("A", "20", "faster")])) == "stop unapproved_edit"
  expect told(check_in(@mill, [loaded("A")])) == "stop unapproved_edit"
  expect @doubtful_serials().is_empty()
}

test "flags that there's no room for hold up the release, and follow by themselves" {
  with_shop(shop => {
    shop.report_edit_while_full()
    expect refusal(release(shop.ida, "mill", 1)) == "409 flags_pending"
    if each(true, false) {
      kill()
      runtime.simulate_memory_shortage(false)
      start([])
    } else {
      runtime.simulate_memory_shortage(false)
      wait(11s)
    }

    expect shop.doubtful_serials().size == 60
    expect shop.ida.get("/doubtful-parts").int_at("items.59.edit_number") == 1
    expect release(shop.ida, "mill", 1).status() == 201
  })
}

test "a part is on hold while its flag is still to come" {
  with_shop(shop => {
    shop.report_edit_while_full()
    expect refusal(cut(shop.lathe, 60, operation: "20")) == "409 part_on_hold"
    traced = shop.records_of(60)
    expect traced.json_at("items.0.is_open") == "false"
    expect traced.text_at("items.0.standing") == "on_hold"
  })
}

test "a release that races with the flags only gets through after them" {
  with_shop(shop => {
    shop.report_edit_while_full()
    runtime.simulate_memory_shortage(false)
    delay = each(0s, 1s)
    _ = simulate(only: [], () => tasks.map_index(3, i => {
      if i < 2 { return check_in(shop.mill, [loaded("A")]) }
      wait(delay)
      reply = release(shop.ida, "mill", 1)
      if reply.status() == 201 {
        expect shop.doubtful_serials().size == 60
      } else {
        expect refusal(reply) == "409 flags_pending"
      }

      reply
    }))

    expect shop.doubtful_serials().size == 60
  })
}

test "an edit with no room for its programs is listed with the first, and flags for them all" {
  with_shop(shop => {
    shop.run_batch(shop.mill, [1, 2])

    // This leaves those parts out. It's also long enough for the stop to make room by replacing it.
    _ = check_in(shop.mill, List.filled(10, loaded("A", "20")))
    runtime.simulate_memory_shortage(true)
    edited = List.filled_by(30, n => loaded("A", "{39 - n}", "faster"))
    expect told(check_in(shop.mill, edited)) == "stop unapproved_edit"

    runtime.simulate_memory_shortage(false)
    wait(11s)
    expect shop.doubtful_serials() == [1, 2]
    listed = shop.ida.get("/edits")
    expect listed.int_at("items.size") == 1 and listed.int_at("items.0.programs.size") == 1
    expect listed.text_at("items.0.programs.0.operation") == "39"
  })
}

test "a fixture change takes a trial, even if there's no room for its check-in" {
  with_shop(shop => {
    shop.run_batch(shop.mill, [1])
    runtime.simulate_memory_shortage(true)
    expect check_in(shop.mill, List.filled(30, loaded("A")), fixtures: ["chuck"]).status() == 507
    runtime.simulate_memory_shortage(false)
    expect refusal(cut(shop.mill, 2)) == "409 not_loaded"
  })
}
