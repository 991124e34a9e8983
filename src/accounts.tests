import json
import server/scenarios {
  BodyType, Reply, anonymous, checkpoint, count_writes_containing, fill_in_path, run_command,
  served_routes, start,
}
import ./circle { with_server }
import ./main

with scenarios

const code = "herons at first light"

fn with_code(scene: fn()) {
  scenarios.run(main.main, settings: ["JOIN_CODE={code}"], scene)
}

fn login_of(name: Str, sent: Str? = none) -> Text {
  var body = json.object().put("name", name).put("password", "{name} password")
  if sent is some(text) { body = body.put("code", text) }
  body.finish()
}

fn try_join(name: Str, sent: Str? = none) -> Reply {
  anonymous().post("/join", login_of(name, sent))
}

fn try_log_in(name: Str) -> Reply { anonymous().post("/login", login_of(name)) }

fn is_uninvited(reply: Reply) -> Bool {
  reply.status() == 403 and reply.text_at("error") == "not_invited"
}

test "while there's a join code, joining needs it, and logging in doesn't" {
  with_code(() => {
    expect is_uninvited(try_join("ann")) and is_uninvited(try_join("ann", "Herons at first light"))
    expect try_log_in("ann").status() == 401
    expect try_join("ann", code).status() == 200

    expect is_uninvited(try_join("ann", "gulls at first light"))
    taken = try_join("ann", code)
    expect taken.status() == 409 and taken.text_at("error") == "taken"

    start(["JOIN_CODE=owls after sunset"])
    expect try_log_in("ann").status() == 200
    expect is_uninvited(try_join("bo", code))
    expect try_join("bo", "owls after sunset").status() == 200
  })
}

test "the server doesn't start with a join code of under 12 characters" {
  short = each("herons", "", "é".repeat(11))
  scenarios.run(main.main, autostart: false, () => {
    ended = run_command("JOIN_CODE={short} PORT=8090")
    expect ended.exit_code == 2
    expect ended.stderr.contains("JOIN_CODE: must have at least 12 characters")
    expect short == "" or not (ended.stdout + ended.stderr).contains(short)

    start(["JOIN_CODE={"é".repeat(12)}"])
    expect try_join("ann", "é".repeat(12)).status() == 200
  })
}

test "without a join code, anyone may join, and any code is ignored" {
  with_server(() => {
    expect try_join("bo").status() == 200 and try_join("cy", "x").status() == 200
    expect anonymous().post("/join", `{"name":"di","password":"di password","code":7}`).status()
      == 200
  })
}

// Each differs from the code, in a way that a loose comparison might let pass.
fn near_misses() -> List<Text> {
  var misses = [
    "",
    " {code}",
    "{code} ",
    "{code}\n",
    "{code}\u{0}",
    "{code}\u{200b}",
    code + code,
  ].map(text => copy text)
  misses.extend([code.upper_ascii(), code.replace(" ", "+"), code.replace("h", "ｈ")])
  for at in 0..code.size {
    misses.extend([copy code[..at], copy code[at + 1..], "{code[..at]}x{code[at + 1..]}"])
  }

  misses
}

// This finds each route by itself, so it covers another way in that's added later.
test "no route makes an account without the exact join code" {
  with_code(() => {
    login = `"name":"eve","password":"eve password"`
    not_text = ["null", "true", "0", "[]", "\{}", "[{json.quote(code)}]"]
    values = not_text + near_misses().map(miss => json.quote(miss))
    var attempts = values.map(value => ("\{{login},\"code\":{value}}", BodyType.json))
    attempts.extend([("\{{login}}", :json), ("\{{login}", :json), ("", :json)])
    form = "name=eve&password=eve+password"
    attempts.push((form, :form))
    for miss in near_misses() {
      attempts.push(("{form}&code={miss.percent_encode()}", :form))
    }

    for (body, body_type) in attempts {
      expect is_uninvited(anonymous().post("/join", body, body_type))
    }

    for (method, pattern) in served_routes() {
      for path in fill_in_path(pattern, ["eve"]) {
        for sent in [none, some("gulls at first light")] {
          _ = anonymous().call(method, path, login_of("eve", sent))
        }
      }
    }

    // The name is still free.
    expect anonymous().post("/join", "{form}&code={code.percent_encode()}", :form).status() == 200
  })
}

test "no reply, log or file shows the join code" {
  scenarios.run(main.main, autostart: false, () => {
    since = checkpoint()
    start(["JOIN_CODE={code}"])
    replies = [
      try_join("ann"),
      try_join("ann", "{code}!"),
      try_join("ann", code),
      try_join("ann", code),
      try_join("", code),
      anonymous().post("/login", login_of("ann", code)),
      anonymous().post("/join?code={code.percent_encode()}", login_of("bo")),
    ]

    expect replies.map(reply => reply.status()) == [403, 403, 200, 409, 400, 200, 403]
    expect not replies.any(reply => reply.contains(code))
    expect since.was_logged("logged in") and count_writes_containing("ann") > 0
    expect not since.output().contains(code) and count_writes_containing(code) == 0
    since.check_places_reached([("the join code", code)], """
      the join code: nowhere
      """)
  })
}

test "a restart doesn't change a host's password, and a second host doesn't replace the first" {
  scenarios.run(main.main, settings: ["ADMIN_NAME=hal", "ADMIN_PASSWORD=hal password"], () => {
    hal = circle.log_in("hal")
    start(["ADMIN_NAME=hal", "ADMIN_PASSWORD=another password"])
    for (password, status) in [("hal+password", 200), ("another+password", 401)] {
      expect anonymous().post("/login", "name=hal&password={password}", :form).status() == status
    }

    start(["ADMIN_NAME=ida", "ADMIN_PASSWORD=ida password"])
    for host in [hal, circle.log_in("ida")] { expect host.get("/flags").status() == 200 }
  })
}
