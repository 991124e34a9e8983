// Signing up, logging in and logging out.
import error
import settings
import sha256
import server/account
import server/http { Anyone, NoLimit, Request, Response, SignedIn }
import server/members
import server/verbs { Verbs }
import ./state { database }

pub fn add_routes(edit router: http.Router<Text>) {
  router.write("POST /logout", log_out)

  // These hash a password, so they get a longer time limit.
  router.with(members.slow, group => {
    group.write("POST /join", join)
    group.write("POST /login", log_in)
  })
}

// Who may join: those who know the host's code, or anyone if there's none.
pub type Door { code: settings.Secret? }

pub fn Door.from_settings() -> Door {
  // `settings.has` takes an empty setting for none, which would leave the door open by mistake.
  if not Env.names().has("JOIN_CODE") { return Door { code: none } }
  if settings.secret("JOIN_CODE") is some(code) and code.expose().char_count() >= 12 {
    return Door { code }
  }

  fail settings.invalid("JOIN_CODE", "must have at least 12 characters")
}

fn Door.admits(self, sent: Str?) -> Bool {
  claim if @code is none { result }
  claim if @code is some(code) {
    result == (sent is some(text) and text.bytes == code.expose().bytes)
  }

  code = @code else return true
  sent is some(text) and sha256.constant_time_eq(text.bytes, code.expose().bytes)
}

fn check_invited(request: Request) {
  claim if succeeds { Door.admits returned true }

  // A code that can't be read, as when it isn't text, is no better than none.
  sent = account.text_if_sent(request, "code") catch _ { none }
  if not settings.Given<Door>.get().admits(sent) {
    fail error.forbidden("Ask a host for the code to join.", code: "not_invited")
  }
}

// server/members limits the rate of these two itself, though it never sees a wrong code.
fn join(_: Anyone<NoLimit>, request: Request) -> Response {
  check_invited(request)  // This comes first, so that a stranger can't ask which names are taken.
  members.sign_up_by_name(request, database)
}

fn log_in(_: Anyone<NoLimit>, request: Request) -> Response {
  members.log_in_by_name(request, database)
}

fn log_out(caller: SignedIn<Text>, request: Request) -> Response {
  members.log_out(request, caller, database)
}
