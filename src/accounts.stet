// Signing up, logging in and out, and changing a password. An account can't be deleted or renamed,
// because its name signs the messages that it wrote.
import error
import json { Json }
import unicode
import server/account
import server/http { Anyone, NoLimit, Request, Response, SignedIn }
import server/members
import server/saved_state { Tx }
import server/verbs { Verbs }
import ./names { Name }
import ./state { database }

pub fn add_routes(edit router: http.Router<Text>) {
  router.write("POST /logout", log_out)

  // These hash a password, so they get a longer time limit.
  router.with(members.slow, group => {
    group.write("POST /join", join)
    group.write("POST /login", log_in)
    group.write("POST /password", change_password)
  })
}

data Joining is Json { name: Name, password: account.Password }

// server/members limits the rate of these two itself.
fn join(_: Anyone<NoLimit>, request: Request, joining: Joining) -> Response {
  login = members.Login(joining.name, joining.password)
  members.sign_up_and_log_in(request, login, database, (_, new) => new.to_member().to_response(201))
}

fn log_in(_: Anyone<NoLimit>, request: Request) -> Response {
  members.log_in_by_name(request, database)
}

fn log_out(caller: SignedIn<Text>, request: Request) -> Response {
  members.log_out(request, caller, database)
}

// The new one is a Text because a Password can't be compared.
data Passwords is Json { old_password: account.Password, new_password: Text }

// This ends all of the account's tokens, and replies with a new one.
fn change_password(caller: SignedIn<Text>, request: Request, sent: Passwords) -> Response {
  // The library has this rule only at sign-up.
  if database.members().get(caller.id)?.name == unicode.name_key(sent.new_password) {
    fail error.bad_request(
      "the password can't be the name that you sign in with",
      code: "bad_password",
    )
  }

  (from, to) = (sent.old_password, account.Password(sent.new_password))
  members.new_password(request, caller, from, to, database, (_, member) => member.to_response())
}

// The name of the member that a change is made for.
pub fn own_name(tx: Tx) -> Name {
  member = tx.members.get(tx.user_id) else panic("an account is never deleted")
  Name.of(member.name) else panic("`join` accepts only a Name")
}
