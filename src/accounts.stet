// Users, and logging in and out. Nobody can sign up by themselves: a manager adds them.
import error
import json { Json }
import server/account { Password }
import server/http { Anyone, Created, NoLimit, Reply, Request, Response, SignedIn }
import server/members
import server/verbs { Verbs }
import ./access { Manager }
import ./customer { Code }
import ./paging { Page, Wanted }
import ./state { State, clerk_rank, database, manager_rank }

pub fn add_routes(edit router: http.Router<Text>) {
  router.write("POST /logout", log_out)
  router.read("GET /users", list_users)
  router.write("DELETE /users/:id", remove_user)

  // These hash a password, so they get a longer time limit.
  router.with(members.slow, group => {
    group.write("POST /login", log_in)
    group.write("PUT /password", change_password)
    group.write("POST /users", add_user)
  })
}

// server/members limits the rate of this itself.
fn log_in(_: Anyone<NoLimit>, request: Request) -> Response {
  members.log_in_by_name(request, database)
}

fn log_out(caller: SignedIn<Text>, request: Request) -> Response {
  members.log_out(request, caller, database)
}

data PasswordChange is Json { old_password: Password, new_password: Password }

fn change_password(caller: SignedIn<Text>, request: Request, change: PasswordChange) -> Response {
  members.new_password(
    request,
    caller,
    change.old_password,
    change.new_password,
    database,
    (_, member) => member.to_response(),
  )
}

table Role | rank: Int {
  customer | 0
  clerk    | clerk_rank
  manager  | manager_rank
}

data UserReply is Json { id: Text, name: Text, role: Role, customer: Text? }

fn reply_for(state: State, member: members.Member) -> UserReply {
  UserReply {
    id: member.id,
    name: member.name,
    role: Role.all.first_where(role => role.rank == member.role)
      else panic("every rank has a role"),
    customer: state.employers.get(member.id),
  }
}

fn list_users(_: Manager, wanted: Wanted) -> Page<UserReply> {
  page = database.members().list(wanted.from, wanted.limit)
  saved = database.state()
  Page { items: page.items.map(member => reply_for(saved, member)), next: page.next }
}

data NewUser is Json { name: Text, password: Text, role: Role, customer: Code? }

fn add_user(manager: Manager, request: Request, new: NewUser) -> Response {
  error.check(
    (new.role is :customer) == (new.customer is not none),
    "a user has a customer if, and only if, their role is customer",
  )

  password = members.hash_password(new.password, database)
  database.write(request, manager.caller, (state, tx) => {
    id = members.add_account(edit tx, new.name, password, database).id
    members.set_role(edit tx, id, new.role.rank, members.allowed_by_app(), database)
    if new.customer is some(code) {
      error.check(state.customers.has(code), "there's no such customer", code: "unknown_customer")
      state.employers.insert(id, code)
    }

    Created(reply_for(state, tx.members.get(id) else panic("they were just added"))).respond()
  })
}

// Managers can't remove themselves, so there's always one left.
fn remove_user(manager: Manager, request: Request, id: Str) -> Response {
  database.write(request, manager.caller, (state, tx) => {
    if id == tx.user_id {
      fail error.conflict("you can't remove yourself", code: "own_account")
    }

    members.remove_account(edit tx, id, members.allowed_by_app(), database)
    state.employers.remove(id)
    http.empty(204)
  })
}
