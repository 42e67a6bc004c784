// The accounts of the district's staff. Nobody signs up: an admin adds them.
import error
import json { Json }
import server/account
import server/http { Anyone, Created, NoLimit, Reply, Request, Response, SignedIn }
import server/members
import server/verbs { Verbs }
import ./access { Admin, Role }
import ./state { database }

pub fn add_routes(edit router: http.Router<Text>) {
  router.write("POST /logout", log_out)
  router.read("GET /staff", list_staff)
  router.write("DELETE /staff/:id", remove_staff)

  // These hash a password, so they get a longer time limit.
  router.with(members.slow, group => {
    group.write("POST /login", log_in)
    group.write("POST /password", change_password)
    group.write("POST /staff", add_staff)
  })
}

// server/members limits guesses itself.
fn log_in(_: Anyone<NoLimit>, request: Request) -> Response {
  members.log_in_by_name(request, database)
}

fn log_out(caller: SignedIn<Text>, request: Request) -> Response {
  members.log_out(request, caller, database)
}

data PasswordChange is Json { old_password: account.Password, password: account.Password }

fn change_password(caller: SignedIn<Text>, request: Request, change: PasswordChange) -> Response {
  members.new_password(
    request,
    caller,
    change.old_password,
    change.password,
    database,
    (_, member) => member.to_response(),
  )
}

data NewStaff is Json { name: Text, password: Text, role: Role }
data StaffMember is Json { id: Text, name: Text, role: Role }
data StaffList is Json { staff: List<StaffMember> }

fn add_staff(admin: Admin, request: Request, new: NewStaff) -> Response {
  password = members.hash_password(new.password, database)
  database.write(request, admin.caller, (_, tx) => {
    member = members.add_account(edit tx, new.name, password, database)
    members.set_role(edit tx, member.id, new.role.rank, members.allowed_by_app(), database)
    Created(StaffMember { id: member.id, name: member.name, role: new.role }).respond()
  })
}

fn list_staff(_: Admin) -> StaffList {
  staff = database.members().list().items.map(member => {
    role = Role.all.first_where(role => role.rank == member.role)
      else panic("every account is given a role")
    StaffMember { id: member.id, name: member.name, role }
  })

  StaffList { staff }
}

// An admin can't remove themselves, so there's always one left.
fn remove_staff(admin: Admin, request: Request, id: Str) -> Response {
  database.write(request, admin.caller, (_, tx) => {
    if id == tx.user_id {
      fail error.conflict("You can't remove yourself.", code: "is_self")
    }

    members.remove_account(edit tx, id, members.allowed_by_app(), database)
    http.empty(204)
  })
}
