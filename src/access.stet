// Who may do what. Each account has one role, and no role includes another, so that nobody checks
// their own work. A handler's first parameter names the role that it needs.
import error
import json { Json }
import server/http { SignedIn }
import server/verbs { NoDatabase }

// `number` is what an account stores. The admin's is the highest, so that they can manage the rest.
pub table Role | number: Int {
  editor       | 1
  proofreader  | 2
  publisher    | 3
  admin        | 4
}

pub Role is Json

fn require_role(caller: SignedIn<Text>, role: Role) {
  claim succeeds == (caller.role == role.number)

  if caller.role != role.number {
    fail error.forbidden("this needs the role of {role}", code: "wrong_role")
  }
}

pub check Editor { pub readonly caller: SignedIn<Text> }

pub Editor is verbs.Caller<Text> {
  checks = ["editor"]
  fn admit(take by: SignedIn<Text>, _given: (), edit _tx: NoDatabase) -> Editor {
    require_role(by, :editor)
    Editor { caller: by }
  }
}

pub check Proofreader { pub readonly caller: SignedIn<Text> }

pub Proofreader is verbs.Caller<Text> {
  checks = ["proofreader"]
  fn admit(take by: SignedIn<Text>, _given: (), edit _tx: NoDatabase) -> Proofreader {
    require_role(by, :proofreader)
    Proofreader { caller: by }
  }
}

pub check Publisher { pub readonly caller: SignedIn<Text> }

pub Publisher is verbs.Caller<Text> {
  checks = ["publisher"]
  fn admit(take by: SignedIn<Text>, _given: (), edit _tx: NoDatabase) -> Publisher {
    require_role(by, :publisher)
    Publisher { caller: by }
  }
}
