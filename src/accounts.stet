// Signing up, logging in and out, and changing a password.
import error
import unicode
import server/account
import server/http { Anyone, NoLimit, Request, Response, SignedIn }
import server/members
import server/verbs { Verbs }
import ./state { database, member_name }

pub fn add_routes(edit router: http.Router<Text>) {
  router.write("POST /logout", log_out)

  // These hash a password, so they get a longer time limit.
  router.with(members.slow, group => {
    group.write("POST /join", join)
    group.write("POST /login", log_in)
    group.write("POST /password", change_password)
  })
}

// server/members limits the rate of these two itself.
fn join(_: Anyone<NoLimit>, request: Request) -> Response {
  // The library won't look up an email address until it's confirmed, and this server sends no mail.
  // So nobody could add such a member to a team.
  login = members.login_in(request, "name")
  error.check(not login.name.contains("@"), "A name can't have an @ in it.", code: "bad_name")
  members.sign_up_and_log_in(
    request,
    login,
    database,
    (_, member) => member.to_member().to_response(),
  )
}

fn log_in(_: Anyone<NoLimit>, request: Request) -> Response {
  members.log_in_by_name(request, database)
}

fn log_out(caller: SignedIn<Text>, request: Request) -> Response {
  members.log_out(request, caller, database)
}

// This ends all of the member's sessions, and answers with a new one.
fn change_password(caller: SignedIn<Text>, request: Request) -> Response {
  old_password = account.password_in(request, "old_password")
  new_password = account.password_in(request, "new_password")
  check_new_password_isnt_name(caller, request)
  members.new_password(
    request,
    caller,
    old_password,
    new_password,
    database,
    (_, member) => member.to_response(),
  )
}

// The library has the same rules for a new password as for a first one, apart from this.
fn check_new_password_isnt_name(caller: SignedIn<Text>, request: Request) {
  // `text_in` refuses a NUL, which a password may have and a name may not.
  typed = account.text_in(request, "new_password") catch error.Error { status: 400, .. } { return }
  is_name = unicode.name_key(typed) == unicode.name_key(member_name(caller.id))
  error.check(not is_name, "A password can't be your name.", code: "bad_password")
}
