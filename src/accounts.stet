// Logging in, and the admin's management of staff. Nobody signs up by themselves.
import error
import json { Json }
import server/account
import server/http { Anyone, Created, NoLimit, Request, Response, SignedIn, Staff }
import server/members
import server/verbs { Verbs }
import ./access { Role }
import ./state { database }

pub fn add_routes(edit router: http.Router<Text>) {
  router.write("POST /logout", log_out)
  router.read("GET /staff", list)
  router.write("DELETE /staff/:id", disable)

  // These hash a password, so they get a longer time limit.
  router.with(members.slow, group => {
    group.write("POST /login", log_in)
    group.write("POST /password", change_password)
    group.write("POST /staff", add)
  })
}

// server/members limits this itself.
fn log_in(_: Anyone<NoLimit>, request: Request) -> Response {
  members.log_in_by_name(request, database)
}

fn log_out(caller: SignedIn<Text>, request: Request) -> Response {
  members.log_out(request, caller, database)
}

data PasswordChange is Json { old_password: account.Password, password: account.Password }

// The admin chooses a first password, so this is how someone gets one that only they know.
fn change_password(caller: SignedIn<Text>, request: Request, change: PasswordChange) -> Response {
  members.new_password(
    request,
    caller,
    change.old_password,
    change.password,
    database,
    (_, member) => { http.json_of(200, view(member)) },
  )
}

data NewAccount is Json { name: Text, password: Text, role: Role }
data AccountView is Json { id: Text, name: Text, role: Role, is_disabled: Bool = false }
data AccountList is Json { staff: List<AccountView> }

fn view(member: members.Member) -> AccountView {
  role =
    Role.all.first_where(each => each.number == member.role) else panic("an account has no role")
  AccountView { id: member.id, name: member.name, role, is_disabled: member.disabled }
}

fn list(_: Staff<Text>) -> AccountList {
  AccountList { staff: database.members().list().items.map(member => view(member)) }
}

// The account is kept, since inspections and releases name it. The store refuses the write if its
// caller has been disabled meanwhile, so two admins can't both disable each other.
fn disable(admin: Staff<Text>, request: Request, id: Str) -> Response {
  database.write(request, admin, (_, tx) => {
    if error.found(tx.members.get(id)).id == tx.user_id {
      fail error.forbidden("an admin can't disable their own account", code: "outranked")
    }

    // `as_staff` wouldn't cover another admin.
    members.disable(edit tx, id, members.allowed_by_app(), database)
    http.empty(204)
  })
}

fn add(admin: Staff<Text>, request: Request, new: NewAccount) -> Response {
  hash = members.hash_password(new.password, database)
  database.write(request, admin, (_, tx) => {
    member = members.add_account(edit tx, new.name, hash, database)
    members.set_role(edit tx, member.id, new.role.number, members.as_staff(admin), database)
    Created(AccountView { id: member.id, name: member.name, role: new.role }).respond()
  })
}
