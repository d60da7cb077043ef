import tasks
import server/scenarios
import ./scenes {
  change, check_in, cut, decide, entry, judge, loaded, refusal, release, told, with_line, with_shop,
}

with scenarios

test "an edit flags the machine's parts since its last matching report, and no others" {
  with_shop(shop => {
    shop.run_batch(shop.lathe, [50, 51])
    shop.run_batch(shop.mill, [1, 2])
    _ = check_in(shop.mill, [loaded("A")])
    for serial in [9, 3, 4] { _ = cut(shop.mill, serial) }
    expect shop.doubtful_serials().is_empty()

    expect told(check_in(shop.mill, [loaded("A", text: "faster")], next: 5))
      == "stop unapproved_edit"
    expect shop.doubtful_serials() == [9, 3, 4]
      and shop.doubtful_serials("?machine=lathe").is_empty()
    traced = shop.ida.get("/parts?part_number=bracket&serial=3")
    expect traced.json_at("items.0.doubts") == `["unapproved_edit"]`
    expect traced.int_at("items.0.edit_number") == 1
    expect refusal(cut(shop.mill, 5)) == "409 unapproved_edit"
    expect cut(shop.lathe, 5).status() == 201
  })
}

test "anything that no engineer entered is an edit, even if the next part has no use for it" {
  with_shop(shop => {
    shop.run_batch(shop.mill, [1, 2])
    stranger = each(loaded("Z"), loaded("A", operation: "30"), loaded("A", text: "twin"))
    expect told(check_in(shop.mill, [loaded("A"), stranger], next: 0)) == "stop unapproved_edit"
    expect shop.doubtful_serials() == [1, 2]
  })
}

test "restoring the program neither clears the flags nor frees the machine" {
  with_shop(shop => {
    shop.run_batch(shop.mill, [1, 2])
    _ = check_in(shop.mill, [loaded("A", text: "faster")])
    expect told(check_in(shop.mill, [loaded("A")], next: 3)) == "stop unapproved_edit"
    expect shop.doubtful_serials() == [1, 2]
  })
}

test "a part that races with the report of an edit is either refused or flagged" {
  with_shop(shop => {
    shop.run_batch(shop.mill, [1])
    statuses = simulate(only: [], () => tasks.map_index(2, i => {
      if i == 0 { cut(shop.mill, 2).status() } else { check_in(shop.mill, [loaded("Z")]).status() }
    }))

    expect statuses == [201, 200] or statuses == [409, 200]
    expect shop.doubtful_serials() == if statuses[0] == 201 { [1, 2] } else { [1] }
  })
}

test "an edit can't be hidden by leaving its program out of a report" {
  with_shop(shop => {
    shop.run_batch(shop.mill, [1, 2])
    _ = check_in(shop.mill, [loaded("A")])
    for serial in [3, 4] { _ = cut(shop.mill, serial) }
    _ = check_in(shop.mill, [])

    // Another operation's edit doesn't reach back past that report, but this one's does.
    _ = check_in(shop.mill, [loaded("A", operation: "20", text: "faster")])
    expect shop.doubtful_serials().is_empty()
    _ = check_in(shop.mill, [loaded("A", text: "faster")])
    expect shop.doubtful_serials() == [3, 4]
  })
}

test "a report of one revision doesn't vouch for the parts of another that it leaves out" {
  with_shop(shop => {
    shop.run_batch(shop.mill, [1, 2])
    _ = check_in(shop.mill, [loaded("A"), loaded("B")])
    _ = cut(shop.mill, 100, "B")
    _ = judge(shop.ida, 100, "accepted")
    for serial in [101, 102] { _ = cut(shop.mill, serial, "B") }
    _ = check_in(shop.mill, [loaded("A")])

    // An edited program may come back under any name.
    edited = loaded(each("B", "A", "Z"), text: "faster")
    expect told(check_in(shop.mill, [loaded("A"), edited])) == "stop unapproved_edit"
    expect shop.doubtful_serials() == [100, 101, 102]
  })
}

test "the doubtful parts are listed by edit, by part number, and by whether they're open" {
  with_line(shop => {
    shop.spoil([2, 3, 4, 5])
    query = "?machine=mill&edit_number=1&open=true"
    expect shop.doubtful_serials(query) == [2, 3, 4, 5]
    listed = shop.ida.get("/doubtful-parts{query}")
    for at in 0..4 {
      expect ["attempt", "times_flagged"].all(field => listed.int_at("items.{at}.{field}") == 1)
      expect listed.text_at("items.{at}.standing") == "on_hold"
    }

    _ = decide(shop.ida, "use_as_is", [entry(2), entry(3)])
    expect shop.doubtful_serials("?open=true") == [4, 5]
    expect shop.doubtful_serials("?open=false") == [2, 3]
    expect shop.doubtful_serials("?part_number=HUB-2").is_empty()
    expect shop.ida.get("/doubtful-parts?edit_number=1").status() == 400

    // A second edit flags serial 6, and a change flags the lathe's serial 1.
    _ = check_in(shop.mill, [loaded("A")])
    _ = release(shop.ida, "mill", 1)
    shop.spoil([6])
    _ = change(shop.eve, "B", from: 1, operation: "20", flags: true)
    _ = decide(shop.ida, "scrap", [entry(4)])
    expect shop.doubtful_serials() == [1, 2, 3, 4, 5, 6]
    expect shop.doubtful_serials("?machine=mill&edit_number=2") == [6]
    expect shop.doubtful_serials("?machine=lathe&edit_number=1").is_empty()
    expect shop.doubtful_serials("?part_number=bracket&open=false") == [2, 3, 4]

    first = shop.ida.get("/doubtful-parts?open=true&limit=2")
    expect first.int_at("items.1.part.serial") == 5
    expect shop.doubtful_serials("?open=true&from={first.text_at("next")}") == [6]
  })
}
