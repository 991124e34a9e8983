import json
import server/scenarios { Reply, anonymous, checkpoint, run_command, start }
import ./circle { with_server }
import ./main

with scenarios

const code = "herons at first light"

fn with_code(scene: fn()) {
  scenarios.run(main.main, settings: ["JOIN_CODE={code}"], scene)
}

fn login_of(name: Str, sent: Str? = none) -> Text {
  var body = json.object().put("name", name).put("password", "{name} password")
  if sent is some(text) { body = body.put("code", text) }
  body.finish()
}

fn try_join(name: Str, sent: Str? = none) -> Reply {
  anonymous().post("/join", login_of(name, sent))
}

fn try_log_in(name: Str) -> Reply { anonymous().post("/login", login_of(name)) }

fn is_uninvited(reply: Reply) -> Bool {
  reply.status() == 403 and reply.text_at("error") == "not_invited"
}

test "while there's a join code, joining needs it, and logging in doesn't" {
  with_code(() => {
    expect is_uninvited(try_join("ann")) and is_uninvited(try_join("ann", "Herons at first light"))
    expect try_log_in("ann").status() == 401
    expect try_join("ann", code).status() == 200

    expect is_uninvited(try_join("ann", "gulls at first light"))
    taken = try_join("ann", code)
    expect taken.status() == 409 and taken.text_at("error") == "taken"

    start(["JOIN_CODE=owls after sunset"])
    expect try_log_in("ann").status() == 200
    expect is_uninvited(try_join("bo", code))
    expect try_join("bo", "owls after sunset").status() == 200
  })
}

test "the server doesn't start with a join code of under 12 characters" {
  short = each("herons", "", "é".repeat(11))
  scenarios.run(main.main, autostart: false, () => {
    ended = run_command("JOIN_CODE={short} PORT=8090")
    expect ended.exit_code == 2
    expect ended.stderr.contains("JOIN_CODE: must have at least 12 characters")
    expect short == "" or not (ended.stdout + ended.stderr).contains(short)

    start(["JOIN_CODE={"é".repeat(12)}"])
    expect try_join("ann", "é".repeat(12)).status() == 200
  })
}

test "without a join code, anyone may join, and any code is ignored" {
  with_server(() => {
    expect try_join("bo").status() == 200 and try_join("cy", "x").status() == 200
    expect anonymous().post("/join", `{"name":"di","password":"di password","code":7}`).status()
      == 200
  })
}
