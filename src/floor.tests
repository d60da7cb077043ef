import server/scenarios
import ./scenes { change, check_in, checksum, loaded, new_account, refusal, told, with_shop }

with scenarios

test "a machine is told what to load, and that a trial part comes first" {
  with_shop(shop => {
    reply = check_in(shop.mill, [loaded("A")], next: 100)
    expect told(reply) == "load B" and reply.json_at("needs_trial") == "true"
    expect reply.text_at("program.sha256") == checksum("B")
    expect told(check_in(shop.mill, [loaded("B")], next: 100)) == "make_trial B"
    expect told(check_in(shop.mill, [loaded("B")], next: 99)) == "load A"
  })
}

test "a machine stops at a part that no revision covers, and idles without a part" {
  with_shop(shop => {
    expect told(check_in(shop.mill, [loaded("A")], next: 0)) == "stop no_revision"
    expect told(check_in(shop.mill, [loaded("A")])) == "idle"
  })
}

test "only a machine checks in" {
  with_shop(shop => {
    for person in [shop.eve, shop.ida] { expect refusal(check_in(person, [])) == "403 wrong_role" }
  })
}
