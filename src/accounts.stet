// Analysts sign up with a name and a password, and stay signed in from one day to the next.
import error
import json { Json }
import server/account
import server/auth
import server/db
import server/http { Anyone, NoLimit, Request, Response, SignedIn }
import server/rate
import server/session
import server/session_sql
import server/verbs { Verbs }
import ./access

pub fn add_routes(edit router: http.Router<Text>) {
  // Hashing is slow, so a rush of calls waits its turn.
  router.with(http.Options { time_limit: 60s, cancel_on_disconnect: true }, group => {
    group.write("POST /accounts", sign_up)
    group.write("POST /session", sign_in)
    group.write("PUT /password", change_password)
  })

  router.write("DELETE /session", sign_out)
}

// The library's idle timeout of 12 hours would sign everyone out overnight.
const session_rules = session.Rules {
  lifetime: 24h * 30,
  idle_timeout: 24h * 7,
  token_transport: :bearer,
}

pub fn identify(request: http.SignInRequest) -> auth.SignIn<Text> {
  session.identify(request, session_rules, name => {
    hash = access.password_hash(name) else return session.Account<Text>.unknown
    session.Account<Text>.found(session.Stamp { hash }, name, 0)
  })
}

// A name goes in paths, and is all that a lead knows a colleague by, so it's kept to plain ASCII.
fn is_plain_name(name: Str) -> Bool {
  name.size <= 64
    and name.get(0) is some('a'..='z')
    and name.bytes.all(c => c is 'a'..='z' | '0'..='9' | '.' | '_' | '-')
}

expect is_plain_name("ann.lee-2")
expect not is_plain_name(each("", "..", "Ann", "ann lee", "tenant:1", "änn"))

const password_rules = account.PasswordRules {}

data Login is Json { name: Text, password: account.Password }

type SignUps {}

SignUps is http.Limit {
  rate = rate.Rate { name: "sign_ups", n: 100, per: 1h, burst: 100 }
}

fn sign_up(_: Anyone<SignUps>, request: Request, login: Login) -> Response {
  name = login.name.lower_ascii()
  error.check(
    is_plain_name(name),
    "a name begins with a letter, and has up to 64 letters, digits, dots, dashes and underscores",
  )

  user = account.sign_up_with_rules(request, name, login.password, password_rules, add_account)
  session.begin(request, user, session_rules, http.empty(201))
}

// The primary key refuses a name that's taken.
fn add_account(name: Str, hash: Str) {
  _ = db.execute(
    "insert into {access.new_accounts()} (name, password_hash) values ({name}, {hash})"
  ) catch error.Error { cause: :duplicate(_), .. } {
    fail error.conflict("that name is taken", code: "name_taken")
  }
}

// The library slows down whoever guesses passwords, so this needs no limit of its own.
fn sign_in(_: Anyone<NoLimit>, request: Request, login: Login) -> Response {
  user = account.authenticate(request, login.name.lower_ascii(), login.password, credentials)
  session.begin(request, user, session_rules, http.empty(201))
}

fn credentials(name: Str) -> (Text, Text)? { (name, try access.password_hash(name)) }

data PasswordChange is Json { password: account.Password, new_password: account.Password }

fn change_password(caller: SignedIn<Text>, request: Request, change: PasswordChange) {
  // This is a sign-in and then a sign-up's check and hash, so that both keep just their usual
  // rules. `account.change_password_with_rules` gives a guesser extra tries, and allows the
  // analyst's name.
  before = account.authenticate(request, caller.id, change.password, credentials)
  after = account.sign_up_with_rules(
    request,
    before.user,
    change.new_password,
    password_rules,
    (_, _) => {},
  )

  // The hash is saved here instead, so that the other sessions end in the same transaction.
  db.transaction(tx => {
    changed = tx.execute_one<Text>("""
      update {access.own_account(caller)} set password_hash = {after.stamp}
      where password_hash = {before.stamp} returning name
      """)
    if changed is none { fail error.new(401, "the password has just been changed") }
    session_sql.end_others(edit tx, request, after, session_rules)
  })
}

fn sign_out(_: SignedIn<Text>, request: Request) -> Response {
  session.end_current(request, session_rules, http.empty(204))
}
