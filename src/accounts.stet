// Signing up, logging in and leaving. A collector is named by their email address, and has to show
// that it's theirs, so that nobody can have the service mail a stranger about bottles.
import error
import json { Json }
import server/account
import server/email_codes
import server/http { Anyone, NoLimit, Request, Response, SignedIn }
import server/members
import server/saved_state { Draft }
import server/verbs { Verbs }
import ./mailer { Mailer }
import ./state { database, State }

// A sensor logs in once, and then uploads for years with nobody watching it.
pub const options = members.Options {
  names: :confirmed_emails,
  lifetime: 24h * 3_650,
  idle_timeout: 24h * 30,
  max_sessions_per_member: 20,
}

pub fn add_routes(edit router: http.Router<Text>, mailer: Mailer) {
  from mailer

  router.write("POST /codes", request_code)
  router.write("POST /logout", log_out)

  // These hash a password, so they get a longer time limit.
  router.with(members.slow, group => {
    group.write("POST /join", join)
    group.write("POST /login", log_in)
    group.write("DELETE /me", leave)
  })

  router.background(() => {
    email_codes.send_codes(database, (address, code) => {
      mailer.send(address, "Your sign-up code", "Use this code within an hour to sign up: {code}")
    })
  })

  database.background(edit router, operator => {
    members.clean_up_removed(operator, database, State.remove_collector)
  })
}

data CodeRequest is Json { email: Text }

// The library limits the rate of this route and the next two.
fn request_code(_: Anyone<NoLimit>, request: Request, form: CodeRequest) -> Response {
  email_codes.request(request, form.email, database)
  http.empty(202)
}

data Join is Json { email: Text, password: account.Password, code: Text }

fn join(_: Anyone<NoLimit>, request: Request, form: Join) -> Response {
  // This comes first, so that only the address's owner can learn whether it has an account.
  if not email_codes.is_valid(form.email, form.code, database) {
    fail error.forbidden("that code is wrong or has expired", code: "bad_code")
  }

  login = members.Login(form.email, form.password)
  members.sign_up_and_log_in(request, login, database, (Draft { state: _, tx }, member) => {
    email_codes.confirm(edit tx, member.owner(), form.code, database)
    http.json_of(201, Account { id: member.id, email: member.name })
  })
}

data Account is Json { id: Text, email: Text }
data Credentials is Json { email: Text, password: account.Password }

fn log_in(_: Anyone<NoLimit>, request: Request, form: Credentials) -> Response {
  members.log_in(request, members.Login(form.email, form.password), database, (_, member) => {
    http.json_of(200, Account { id: member.id, email: member.name })
  })
}

fn log_out(caller: SignedIn<Text>, request: Request) -> Response {
  members.log_out(request, caller, database)
}

// Ten minutes after logging in, a member has to send their password to do this.
fn leave(caller: SignedIn<Text>, request: Request) -> Response {
  password = account.password_if_sent(request)
  members.delete_account(request, caller, password, database, password_grace: 600s)
}
