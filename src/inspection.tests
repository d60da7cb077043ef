import tasks
import server/scenarios
import ./scenes { Shop, check_in, cut, judge, loaded, refusal, release, told, with_mill, with_shop }

with scenarios

test "a machine goes on once an inspector accepts its trial part" {
  with_shop(shop => {
    for each in [shop.mill, shop.lathe] { _ = check_in(each, [loaded("A")]) }
    _ = cut(shop.mill, 1)
    held = shop.ida.get("/machines?held=true")
    expect held.int_at("items.size") == 1 and held.int_at("items.0.pending_trial.serial") == 1
    expect shop.ida.get("/machines").int_at("items.size") == 2

    expect judge(shop.ida, 1, "accepted").text_at("verdict.sign_off.by") == "ida"
    expect told(check_in(shop.mill, [loaded("A")], next: 2)) == "run A"
    expect cut(shop.mill, 2).json_at("is_trial") == "false"
    expect shop.ida.get("/machines?held=true").int_at("items.size") == 0

    // That says nothing for another machine, fixture or revision.
    expect told(check_in(shop.lathe, [loaded("A")], next: 3)) == "make_trial A"
    expect told(check_in(shop.mill, [loaded("A"), loaded("B")], next: 100)) == "make_trial B"
    expect told(check_in(shop.mill, [loaded("A")], next: 3, fixtures: ["chuck"])) == "make_trial A"
  })
}

test "a rejected trial is followed by another, which the first part's verdict can't pass" {
  with_shop(shop => {
    _ = check_in(shop.mill, [loaded("A")])
    _ = cut(shop.mill, 1)
    expect judge(shop.ida, 1, "rejected").status() == 201
    expect shop.ida.get("/doubtful-parts").json_at("items.0.doubts") == `["rejected_trial"]`
    expect cut(shop.mill, 2).json_at("is_trial") == "true"
    expect refusal(judge(shop.ida, 1, "accepted")) == "409 not_a_pending_trial"
    expect judge(shop.ida, 3, "accepted").status() == 404
    for other in [shop.mill, shop.eve] {
      expect refusal(judge(other, 2, "accepted")) == "403 wrong_role"
    }

    expect refusal(cut(shop.mill, 3)) == "409 trial_pending"
  })
}

test "of two verdicts at once, one stands and the machine follows it" {
  with_shop(shop => {
    _ = check_in(shop.mill, [loaded("A")])
    _ = cut(shop.mill, 1)
    outcomes = ["accepted", "rejected"]
    statuses = simulate(only: [], () => {
      tasks.map_index(2, i => judge(shop.ida, 1, outcomes[i]).status())
    })

    expect statuses.sorted() == [201, 409]
    expect told(check_in(shop.mill, [loaded("A")], next: 2))
      == if statuses[0] == 201 { "run A" } else { "make_trial A" }
  })
}

test "an inspector releases a restored machine, which starts again with a trial" {
  with_shop(shop => {
    shop.run_batch(shop.mill, [1, 2])
    _ = check_in(shop.mill, [loaded("A", text: "faster")])
    expect refusal(release(shop.ida, "mill", 1)) == "409 still_edited"
    _ = check_in(shop.mill, [loaded("A")])
    expect shop.ida.get("/machines?held=true").text_at("items.0.edit_hold") == "restored"
    for other in [shop.mill, shop.eve] {
      expect refusal(release(other, "mill", 1)) == "403 wrong_role"
    }

    expect release(shop.ida, "mill", 1).text_at("edit_hold") == "clear"
    expect refusal(release(shop.ida, "mill", 1)) == "409 not_held"
    expect release(shop.ida, "lathe", 1).status() == 404
    expect cut(shop.mill, 3).json_at("is_trial") == "true"
    expect shop.doubtful_serials() == [1, 2]
  })
}

test "a release has to name the latest edit, and an edit that's reported again isn't a new one" {
  with_shop(shop => {
    shop.run_batch(shop.mill, [1])
    for text in ["faster", "faster", "deeper", ""] {
      _ = check_in(shop.mill, [loaded("A", text: text)])
    }

    edits = shop.ida.get("/edits?machine=mill")
    expect edits.int_at("items.size") == 2 and edits.json_at("items.0.release") == "null"
    expect edits.text_at("items.1.programs.0.sha256") == loaded("A", text: "deeper").sha256
    expect shop.ida.get("/doubtful-parts").int_at("items.0.edit_number") == 1

    expect refusal(release(shop.ida, "mill", 1)) == "409 not_the_latest_edit"
    expect release(shop.ida, "mill", 2).status() == 201
    _ = check_in(shop.mill, [loaded("A", text: "faster")])
    later = shop.ida.get("/edits")
    expect [0, 1].all(at => later.text_at("items.{at}.release.by") == "ida")
    expect later.json_at("items.2.release") == "null"
  })
}

test "a release and a verdict don't stand in for each other" {
  with_shop(shop => {
    _ = check_in(shop.mill, [loaded("A")])
    _ = cut(shop.mill, 1)
    for text in ["faster", ""] { _ = check_in(shop.mill, [loaded("A", text: text)]) }
    if each(true, false) {
      _ = release(shop.ida, "mill", 1)
      expect refusal(cut(shop.mill, 2)) == "409 trial_pending"
      _ = judge(shop.ida, 1, "accepted")
    } else {
      _ = judge(shop.ida, 1, "accepted")
      expect refusal(cut(shop.mill, 2)) == "409 unapproved_edit"
      _ = release(shop.ida, "mill", 1)
    }

    expect cut(shop.mill, 2).json_at("is_trial") == "true"
    expect shop.doubtful_serials() == [1]
  })
}

test "a report of no programs is enough for a release, which leaves the parts in doubt" {
  with_mill(loaded("A"), ["F"], shop => {
    expect told(check_in(shop.mill, [loaded("A", text: "faster")], fixtures: ["F"]))
      == "stop unapproved_edit"
    expect told(check_in(shop.mill, [], fixtures: ["F"])) == "stop unapproved_edit"
    expect release(shop.ida, "mill", 1).status() == 201
    expect refusal(cut(shop.mill, 2)) == "409 not_loaded"
    expect told(check_in(shop.mill, [loaded("A")], next: 2, fixtures: ["F"])) == "make_trial A"
    expect shop.doubtful_serials("?open=true") == [1]
  })
}

test "the machines are listed in pages, by whether they're held" {
  with_mill(loaded("A"), ["F"], shop => {
    _ = check_in(shop.lathe, [loaded("A")])
    expect cut(shop.lathe, 2).json_at("is_trial") == "true"
    expect shop.machines_one_by_one("") == ["lathe", "mill"]
    expect shop.machines_one_by_one("&held=false") == ["mill"]
    expect shop.machines_one_by_one("&held=true") == ["lathe"]
  })
}

fn Shop.machines_one_by_one(self, filter: Str) -> List<Text> {
  var names = List<Text>(), from = Text()
  loop {
    page = @ida.get("/machines?limit=1&from={from}{filter}")
    expect page.int_at("items.size") <= 1
    if page.int_at("items.size") == 1 { names.push(page.text_at("items.0.name")) }
    if page.json_at("next") == "null" { return names }
    from = page.text_at("next")
  }
}
