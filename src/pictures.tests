import server/scenarios { anonymous, kill, start }
import ./circle { is_refused, post, sign_up, try_post, with_server }

with scenarios

test "a member posts a caption and a reference" {
  with_server(() => {
    posted = try_post(sign_up("ann"), "https://example.com/heron.jpg", "Héron")
    expect posted.status() == 201
    expect posted.text_at("reference") == "https://example.com/heron.jpg"
    expect posted.text_at("caption") == "Héron"
    expect try_post(anonymous(), "gull").status() == 401
  })
}

test "a caption and a reference are checked" {
  with_server(() => {
    ann = sign_up("ann")
    for reference in ["", "a b", "javascript:alert(1)", "JavaScript:x", "data:,x"] {
      expect try_post(ann, reference).status() == 400
    }

    expect try_post(ann, "a".repeat(2_001)).status() == 400
    expect try_post(ann, "heron", " \n").status() == 400
    expect try_post(ann, "heron", "é".repeat(501)).status() == 400
    expect try_post(ann, "a".repeat(2_000), "é".repeat(500)).status() == 201
  })
}

test "nobody can post a picture a second time, even after a crash" {
  with_server(() => {
    (ann, bo) = (sign_up("ann"), sign_up("bo"))
    _ = post(ann, "heron")
    kill()
    start([])
    expect is_refused(try_post(ann, "heron"), "already_posted")
    expect is_refused(try_post(bo, "heron"), "already_posted")
  })
}
