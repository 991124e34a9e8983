// Tests of the whole service, which find each route by themselves.
import tasks
import server/access_test { Customer }
import server/request_search
import server/scenarios { TestClient, wait }
import ./circle {
  critique, deal_to, log_in, mark_useful, post, sign_up, spend, try_critique, try_flag, try_post,
  with_server,
}

with scenarios

// The tests post pictures of their own, which may be ahead in line.
fn draw_until(reviewer: TestClient, picture: Str) {
  while not deal_to(reviewer).has(picture) { _ = critique(reviewer, deal_to(reviewer)[0]) }
}

// The reviewer critiques the photographer's pictures.
fn review(reviewer: TestClient, photographer: TestClient) {
  pictures = ["heron", "gull", "tern"].map(bird => post(photographer, "{photographer.name}-{bird}"))

  _ = spend(photographer, pictures[0], 1)  // The second of the pair has earned this.

  draw_until(reviewer, pictures[0])
  id = try_critique(reviewer, pictures[0], "Crop it tighter, {photographer.name}.").text_at("id")
  expect mark_useful(photographer, id).status() == 200

  // A flag of each kind is left open for a host to decide.
  draw_until(reviewer, pictures[1])
  _ = try_flag(reviewer, "pictures", pictures[1])
  _ = try_flag(photographer, "critiques", critique(reviewer, pictures[1]))

  // These are closed so that the next pair's set-up isn't dealt them.
  for picture in pictures { _ = photographer.post("/pictures/{picture}/close", "") }
}

// Two members who have critiqued each other. What they wrote is for them alone.
fn set_up_pair(name: Str) -> Customer {
  (member, friend, spare) = (sign_up(name), sign_up("{name}-friend"), log_in(name))
  review(member, friend)
  review(friend, member)
  Customer {
    people: [member, friend],
    staff: [log_in("host")],
    staff_only: ["/report", "/flags/*"],
    leavers: [(spare, spare.new_request("POST", "/logout", ""))],
  }
}

test "each route keeps members apart" {
  set_time_limit(5m)

  access_test.run(with_server, set_up_pair, [
    // A hand is made of other members' pictures. hands.tests tests who is dealt what.
    :shared("/hand"),

    // These count other members' critiques. pictures.tests tests that they show only one's own.
    :shared_reply("GET /pictures"),
    :shared_reply("GET /pictures/:id"),
  ])
}

test "no sequence of requests breaks a rule" (seed: request_search.Seed) {
  set_time_limit(120s)
  request_search.run(with_server, seed, set_up_pair)
}

test "a member has at most 16 requests open, and that holds up nobody else" {
  with_server(() => {
    (ann, bo) = (sign_up("ann"), sign_up("bo"))
    (statuses, meanwhile) = tasks.all(
      () => tasks.map_index(17, i => try_post(ann.with_slow_body(4s), "bird-{i}").status()),
      () => {
        wait(2s)
        [ann, bo].map(member => member.get("/credit").status())
      },
    )

    // Of the 16 that are let in, 11 are over the week's limit.
    expect [201, 409, 429].map(wanted => statuses.count(status => status == wanted)) == [5, 11, 1]
    expect meanwhile == [429, 200]
    expect ann.get("/credit").status() == 200
  })
}
