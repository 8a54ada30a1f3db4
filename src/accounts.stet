// The company's people. Nobody signs up: counsel adds each person.
import error
import json { Json }
import server/account
import server/http { Anyone, Created, NoLimit, Reply, Request, Response, SignedIn, Staff }
import server/members
import server/verbs { Verbs }
import ./access { counsel_role }
import ./paging { Paging }
import ./state { database }

pub fn add_routes(edit router: http.Router<Text>) {
  router.write("POST /logout", log_out)
  router.read("GET /people", list)
  router.write("DELETE /people/:id", disable)

  // Hashing a password needs a longer time limit.
  router.with(members.slow, group => {
    group.write("POST /login", log_in)
    group.write("POST /password", change_password)
  })

  // Nothing that's derived from a request with a password in it is kept for repeats.
  router.with(http.Options { ..members.slow, sensitive: true }, group => {
    group.write("POST /people", add)
  })
}

// server/members limits guesses itself.
fn log_in(_: Anyone<NoLimit>, request: Request) -> Response {
  members.log_in_by_name(request, database)
}

fn log_out(caller: SignedIn<Text>, request: Request) -> Response {
  members.log_out(request, caller, database)
}

data PasswordChange is Json { password: account.Password, new_password: account.Password }

// This ends the caller's sessions, and the response has the token of a new one.
fn change_password(caller: SignedIn<Text>, request: Request, sent: PasswordChange) -> Response {
  members.new_password(request, caller, sent.password, sent.new_password, database, (_, member) => {
    member.to_response()
  })
}

type Role = reviewer | counsel

data Person is Json { id: Text, name: Text, role: Role, disabled: Bool = false }
data People is Json { people: List<Person>, next: Text? }

fn list(_: Staff<Text>, paging: Paging) -> People {
  page = database.members().list(paging.from, paging.limit)
  people = page.items.map(member => {
    role: Role = if member.role >= counsel_role { :counsel } else { :reviewer }
    Person { id: member.id, name: member.name, role, disabled: member.disabled }
  })

  People { people, next: page.next }
}

data NewPerson is Json { name: Text, password: Text, role: Role }

fn add(counsel: Staff<Text>, request: Request, sent: NewPerson) -> Response {
  hash = members.hash_password(sent.password, database)
  database.write(request, counsel, (_, tx) => {
    member = members.add_account(edit tx, sent.name, hash, database)
    if sent.role is :counsel {
      members.set_role(edit tx, member.id, counsel_role, members.allowed_by_app(), database)
    }

    Created(Person { id: member.id, name: member.name, role: sent.role }).respond()
  })
}

// The account is kept, so that its name in old records never comes to mean someone else.
fn disable(counsel: Staff<Text>, request: Request, id: Str) -> Response {
  database.write(request, counsel, (_, tx) => {
    // So there's always one counsel left.
    if id == tx.user_id {
      fail error.conflict("you can't disable yourself", code: "own_account")
    }

    members.disable(edit tx, id, members.allowed_by_app(), database)
    http.empty(204)
  })
}
