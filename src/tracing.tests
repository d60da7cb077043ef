import tasks
import server/scenarios
import ./scenes { check_in, cut, judge, loaded, refusal, told, with_shop }

with scenarios

test "an edit flags the machine's parts since its last matching report, and no others" {
  with_shop(shop => {
    shop.run_batch(shop.lathe, [50, 51])
    shop.run_batch(shop.mill, [1, 2])
    _ = check_in(shop.mill, [loaded("A")])
    for serial in [9, 3, 4] { _ = cut(shop.mill, serial) }
    expect shop.doubtful_serials().is_empty()

    expect told(check_in(shop.mill, [loaded("A", text: "faster")], next: 5))
      == "stop unapproved_edit"
    expect shop.doubtful_serials() == [9, 3, 4]
      and shop.doubtful_serials("?machine=lathe").is_empty()
    traced = shop.ida.get("/parts?part_number=bracket&serial=3")
    expect traced.json_at("items.0.doubts") == `["unapproved_edit"]`
    expect traced.int_at("items.0.edit_number") == 1
    expect refusal(cut(shop.mill, 5)) == "409 unapproved_edit"
    expect cut(shop.lathe, 5).status() == 201
  })
}

test "anything that no engineer entered is an edit, even if the next part has no use for it" {
  with_shop(shop => {
    shop.run_batch(shop.mill, [1, 2])
    stranger = each(loaded("Z"), loaded("A", operation: "30"), loaded("A", text: "twin"))
    expect told(check_in(shop.mill, [loaded("A"), stranger], next: 0)) == "stop unapproved_edit"
    expect shop.doubtful_serials() == [1, 2]
  })
}

test "restoring the program neither clears the flags nor frees the machine" {
  with_shop(shop => {
    shop.run_batch(shop.mill, [1, 2])
    _ = check_in(shop.mill, [loaded("A", text: "faster")])
    expect told(check_in(shop.mill, [loaded("A")], next: 3)) == "stop unapproved_edit"
    expect shop.doubtful_serials() == [1, 2]
  })
}

test "a part that races with the report of an edit is either refused or flagged" {
  with_shop(shop => {
    shop.run_batch(shop.mill, [1])
    statuses = simulate(only: [], () => tasks.map_index(2, i => {
      if i == 0 { cut(shop.mill, 2).status() } else { check_in(shop.mill, [loaded("Z")]).status() }
    }))

    expect statuses == [201, 200] or statuses == [409, 200]
    expect shop.doubtful_serials() == if statuses[0] == 201 { [1, 2] } else { [1] }
  })
}

test "an edit can't be hidden by leaving its program out of a report" {
  with_shop(shop => {
    shop.run_batch(shop.mill, [1, 2])
    _ = check_in(shop.mill, [loaded("A")])
    for serial in [3, 4] { _ = cut(shop.mill, serial) }
    _ = check_in(shop.mill, [])

    // Another operation's edit doesn't reach back past that report, but this one's does.
    _ = check_in(shop.mill, [loaded("A", operation: "20", text: "faster")])
    expect shop.doubtful_serials().is_empty()
    _ = check_in(shop.mill, [loaded("A", text: "faster")])
    expect shop.doubtful_serials() == [3, 4]
  })
}

test "a report of one revision doesn't vouch for the parts of another that it leaves out" {
  with_shop(shop => {
    shop.run_batch(shop.mill, [1, 2])
    _ = check_in(shop.mill, [loaded("A"), loaded("B")])
    _ = cut(shop.mill, 100, "B")
    _ = judge(shop.ida, 100, "accepted")
    for serial in [101, 102] { _ = cut(shop.mill, serial, "B") }
    _ = check_in(shop.mill, [loaded("A")])

    // An edited program may come back under any name.
    edited = loaded(each("B", "A", "Z"), text: "faster")
    expect told(check_in(shop.mill, [loaded("A"), edited])) == "stop unapproved_edit"
    expect shop.doubtful_serials() == [100, 101, 102]
  })
}
