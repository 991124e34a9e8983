import tasks
import time
import server/scenarios { anonymous, kill, start }
import ./circle { deal_to, is_refused, pass_time, post, sign_up, try_post, with_server }

with scenarios

test "a member posts a caption and a reference" {
  with_server(() => {
    posted = try_post(sign_up("ann"), "https://example.com/heron.jpg", "Héron")
    expect posted.status() == 201
    expect posted.text_at("reference") == "https://example.com/heron.jpg"
    expect posted.text_at("caption") == "Héron"
    expect try_post(anonymous(), "gull").status() == 401
  })
}

test "a reference may have letters of any language, and spaces" {
  (sent, saved) = each(
    ("https://example.com/héron.jpg", "https://example.com/h%C3%A9ron.jpg"),
    ("photos/My Heron.jpg", "photos/My%20Heron.jpg"),
    ("鷺1", "%E9%B7%BA1"),
  )
  with_server(() => {
    ann = sign_up("ann")
    posted = try_post(ann, sent)
    expect posted.status() == 201 and posted.text_at("reference") == saved
    expect is_refused(try_post(ann, saved), "already_posted")
  })
}

test "a caption and a reference are checked" {
  with_server(() => {
    ann = sign_up("ann")
    for reference in ["", "javascript:alert(1)", "JavaScript:x", "data:,x"] {
      expect try_post(ann, reference).status() == 400
    }

    // A browser would follow these too, once it had tidied them.
    for reference in [" ", " javascript:x", "java\tscript:x", "javascript:é", "\\\\host\\a"] {
      expect try_post(ann, reference).status() == 400
    }

    expect try_post(ann, "é".repeat(334)).status() == 400  // Escaped, that's 2,004 bytes.
    expect try_post(ann, "a".repeat(2_001)).status() == 400
    expect try_post(ann, "heron", " \n").status() == 400
    expect try_post(ann, "heron", "é".repeat(501)).status() == 400
    expect try_post(ann, "a".repeat(2_000), "é".repeat(500)).status() == 201
  })
}

test "nobody can post a picture a second time, even after a crash" {
  with_server(() => {
    (ann, bo) = (sign_up("ann"), sign_up("bo"))
    _ = post(ann, "heron")
    kill()
    start([])
    expect is_refused(try_post(ann, "heron"), "already_posted")
    expect is_refused(try_post(bo, "heron"), "already_posted")
  })
}

test "another spelling of a URL doesn't get a picture dealt twice, or to its photographer" {
  with_server(() => {
    (ann, bo, cy) = (sign_up("ann"), sign_up("bo"), sign_up("cy"))
    heron = post(ann, "https://example.com/h%C3%A9ron.jpg")
    again = try_post(bo, "https://Example.com/h%c3%a9ron.jpg")
    expect deal_to(ann) == [] and deal_to(cy) == [heron]
    expect is_refused(again, "already_posted")
  })
}

test "a member lists their own pictures, newest first, in pages" {
  with_server(() => {
    (ann, bo) = (sign_up("ann"), sign_up("bo"))
    ids = ["heron", "gull", "tern"].map(name => post(ann, name))
    first = ann.get("/pictures?limit=2")
    expect first.text_at("items.0.id") == ids[2] and first.text_at("items.1.id") == ids[1]
    last = ann.get("/pictures?limit=2&from={first.text_at("next")}")
    expect last.text_at("items.0.id") == ids[0] and last.json_at("next") == "null"
    expect ann.get("/pictures/{ids[0]}").text_at("reference") == "heron"

    expect bo.get("/pictures").int_at("items.size") == 0
    expect bo.get("/pictures/{ids[0]}").status() == 404
    expect bo.post("/pictures/{ids[0]}/close", "").status() == 404
    expect bo.post("/pictures/{ids[0]}/reopen", "").status() == 404
  })
}

test "a sixth picture in a week is refused, even if the five are closed" {
  with_server(() => {
    (flo, ann) = (sign_up("flo"), sign_up("ann"))
    ids = List.filled_by(5, i => post(flo, "bird-{i}"))
    for id in ids { expect flo.post("/pictures/{id}/close", "").status() == 200 }
    expect is_refused(try_post(flo, "six.jpg"), "too_many_this_week")
    expect flo.get("/pictures").int_at("items.size") == 5

    expect flo.post("/pictures/{ids[0]}/reopen", "").status() == 200
    expect is_refused(try_post(flo, "bird-0"), "already_posted")
    expect try_post(ann, "six.jpg").status() == 201

    kill()
    start([])
    refused = try_post(flo, "seven.jpg")
    expect is_refused(refused, "too_many_this_week")
    first = time.parse(flo.get("/pictures/{ids[0]}").text_at("posted_at")) else panic("no date")
    expect refused.text_at("message")
      == "A member can post 5 pictures in 7 days. You can post again at {first + 7 * 24h}."
  })
}

test "of three pictures sent at once for the week's last place, one is kept" {
  with_server(() => {
    flo = sign_up("flo")
    for i in 0..4 { _ = post(flo, "bird-{i}") }
    replies = simulate(only: [], () => tasks.map_index(3, i => try_post(flo, "extra-{i}")))
    expect replies.count(reply => reply.status() == 201) == 1
    expect replies.count(reply => is_refused(reply, "too_many_this_week")) == 2
    expect flo.get("/pictures").int_at("items.size") == 5
  })
}

test "a member has at most 20 open pictures" {
  with_server(() => {
    ann = sign_up("ann")
    first = post(ann, "first")
    for i in 1..20 {
      if i % 5 == 0 { pass_time(7 * 24h) }
      _ = post(ann, "bird-{i}")
    }

    expect is_refused(try_post(ann, "extra"), "too_many_this_week")
    pass_time(7 * 24h)
    expect is_refused(try_post(ann, "extra"), "too_many_open")
    expect ann.post("/pictures/{first}/reopen", "").status() == 200  // It was open already.

    expect ann.post("/pictures/{first}/close", "").json_at("is_open") == "false"
    extra = post(ann, "extra")
    expect is_refused(ann.post("/pictures/{first}/reopen", ""), "too_many_open")
    _ = ann.post("/pictures/{extra}/close", "")
    expect ann.post("/pictures/{first}/reopen", "").json_at("is_open") == "true"
  })
}

test "a member has at most 10,000 pictures, counting the closed ones" {
  set_time_limit(120s)
  var state = State {}, now = Moment.epoch()
  for i in 0..10_000 {
    if i % 5 == 0 { now += 7 * 24h }
    new = NewPicture { reference: "bird-{i}", caption: "At dawn" }
    _ = add_picture(edit state, "ann", "{i}", new, now)
    _ = stop_dealing(edit state, "ann", "{i}")
  }

  extra = NewPicture { reference: "extra", caption: "At dawn" }
  expect add_picture(edit state, "ann", "extra", extra, now) fails error.Error {
    status: 409,
    code: "too_many_pictures",
    ..,
  }

  expect add_picture(edit state, "bo", "extra", extra, now) succeeds
}
