// Logging in, and how admins manage the staff and each other.
import tasks
import server/scenarios { anonymous, as_user, kill, start }
import ./requests { add_account, hire, id_of, log_in, with_server }

with scenarios

fn login_status(name: Str) -> Int {
  anonymous().post("/login", "name={name}&password={name}+password", :form).status()
}

test "logging out ends just that session, even after a restart" {
  with_server(() => {
    (first, second) = (hire("eri", "editor"), log_in("eri"))
    expect first.post("/logout", "").status() == 204
    expect first.get("/books").status() == 401 and second.get("/books").status() == 200

    kill()
    start([])
    expect first.get("/books").status() == 401 and second.get("/books").status() == 200
  })
}

test "staff change their own passwords, and the admin shuts out one who leaves" {
  with_server(() => {
    admin = log_in("root")
    id = add_account(admin, "eri", "editor").text_at("id")
    change = `{"old_password":"eri password","password":"only eri knows this"}`
    editor = as_user("eri").with_login(log_in("eri").post("/password", change))
    expect editor.get("/books").status() == 200
    expect anonymous().post("/login", "name=eri&password=eri+password", :form).status() == 401

    expect admin.delete("/staff/{id}").status() == 204
    expect editor.get("/books").status() == 401
    expect admin.get("/staff").contains(`"role":"editor","is_disabled":true`)
  })
}

test "an admin shuts out another admin, but not themselves" {
  with_server(() => {
    (root, leaver) = (log_in("root"), hire("aki", "admin"))
    expect root.delete("/staff/{id_of("aki", root)}").status() == 204
    expect leaver.get("/staff").status() == 401
    expect add_account(leaver, "pia", "publisher").status() == 401
    expect login_status("aki") == 403

    refusal = root.delete("/staff/{id_of("root", root)}")
    expect refusal.status() == 403 and refusal.text_at("error") == "outranked"
    expect root.get("/staff").status() == 200
  })
}

test "of two admins who disable each other at once, just one is left" {
  with_server(() => {
    admins = [log_in("root"), hire("aki", "admin")]
    others = [id_of("aki", admins[0]), id_of("root", admins[0])]
    statuses = simulate(
      only: [],
      () => tasks.map_index(2, i => admins[i].delete("/staff/{others[i]}").status()),
    )

    // The loser gets 403 if their request had got past signing in.
    expect statuses.sorted() == [204, 401] or statuses.sorted() == [204, 403]
    for i, admin in admins {
      expect add_account(admin, "new_{i}", "editor").status()
        == if statuses[i] == 204 { 201 } else { 401 }
    }
  })
}

test "an admin who's disabled in the middle of a request adds no account" {
  // The library signs the caller in again once the body is in, and cancels a slower request first.
  (sending, refusal) = each((1s, 401), (4s, 503))
  with_server(() => {
    (root, leaver) = (log_in("root"), hire("aki", "admin"))
    id = id_of("aki", root)
    statuses = tasks.map_index(2, i => {
      if i == 0 {
        return add_account(leaver.with_slow_body(sending), "pia", "publisher").status()
      }

      scenarios.wait(sending / 2)
      root.delete("/staff/{id}").status()
    })

    expect statuses == [refusal, 204] and login_status("pia") == 401
  })
}

test "starting with a new admin's name regains control, and an old name doesn't" {
  with_server(() => {
    usurper = hire("aki", "admin")
    expect usurper.delete("/staff/{id_of("root", usurper)}").status() == 204
    start([])
    expect login_status("root") == 403

    start(["ADMIN_NAME=heir", "ADMIN_PASSWORD=heir password"])
    heir = log_in("heir")
    expect heir.delete("/staff/{id_of("aki", heir)}").status() == 204
    expect usurper.get("/staff").status() == 401
  })
}

type Account = Int where 0 <= it <= 4

// In each round, some accounts ask at the same time to disable others.
type Round = List<(Account, Account)> where 1 <= it.size <= 4

type Rounds = List<Round> where 1 <= it.size <= 4

test "an admin can disable anyone else, nobody who's disabled can act, and an admin remains" (
  rounds: Rounds,
) {
  set_time_limit(2m)
  with_server(() => {
    // All but the last are admins.
    names = ["root", "aki", "ben", "cho", "eri"]
    clients = [log_in("root")]
      + names[1..].map(name => hire(name, if name == "eri" { "editor" } else { "admin" }))
    ids = names.map(name => id_of(name, clients[0]))
    var disabled = Set<Int>()
    for round in rounds {
      statuses = tasks.map_index(round.size, at => {
        (by, whom) = round[at]
        clients[by].delete("/staff/{ids[whom]}").status()
      })

      before = copy disabled
      for at, (_, whom) in round {
        if statuses[at] == 204 { disabled.add(whom) }
      }

      for at, (by, whom) in round {
        if before.has(by) {
          expect statuses[at] == 401
        } else if by == whom or names[by] == "eri" {
          expect statuses[at] == 403 or (disabled.has(by) and statuses[at] == 401)
        } else {
          expect statuses[at] == 204 or (disabled.has(by) and statuses[at] is 401 | 403)
        }
      }

      expect not disabled.has_all(Set.of([0, 1, 2, 3]))
      for at, client in clients {
        expect client.get("/books").status() == if disabled.has(at) { 401 } else { 200 }
      }
    }
  })
}
