// Tests of the whole service, which find each route by themselves.
import server/access_test { Customer }
import server/request_search
import server/scenarios
import ./circle { log_in, post, sign_up, with_server }

with scenarios

fn set_up_member(name: Str) -> Customer {
  (member, spare) = (sign_up(name), log_in(name))
  _ = post(member, "{name}-heron")
  Customer { people: [member], leavers: [(spare, spare.new_request("POST", "/logout", ""))] }
}

test "each route keeps members apart" {
  set_time_limit(5m)

  access_test.run(with_server, set_up_member, [
    // A hand is made of other members' pictures. hands.tests tests who is dealt what.
    :shared("/hand"),

    // These count other members' critiques. pictures.tests tests that they show only one's own.
    :shared_reply("GET /pictures"),
    :shared_reply("GET /pictures/:id"),
  ])
}

test "no sequence of requests breaks a rule" (seed: request_search.Seed) {
  request_search.run(with_server, seed, set_up_member)
}
