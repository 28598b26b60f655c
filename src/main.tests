// These tests run the real server on a simulated network, disk and clock.
import json
import server/scenarios { Reply, TestClient, anonymous, as_user }

fn with_server(scenario: fn()) {
  scenarios.run(main, settings: ["ADMIN_NAME=root", "ADMIN_PASSWORD=root password"], scenario)
}

fn log_in(name: Str) -> TestClient {
  as_user(name)
    .with_login(anonymous().post("/login", "name={name}&password={name}+password", :form))
}

fn add_account(admin: TestClient, name: Str, role: Str) -> Reply {
  body = json.object().put("name", name).put("password", "{name} password").put("role", role)
  admin.post("/staff", body.finish())
}

fn hire(name: Str, role: Str) -> TestClient {
  expect add_account(log_in("root"), name, role).status() == 201
  log_in(name)
}

test "only an editor sets a grade's list, and only to kanji" with scenarios {
  with_server(() => {
    editor = hire("eri", "editor")
    expect editor.put("/grades/1", `{"kanji":"山川"}`).text_at("kanji") == "山川"
    expect editor.put("/grades/1", `{"kanji":"山、川"}`).status() == 400
    expect editor.put("/grades/13", `{"kanji":"山"}`).status() == 404
    expect hire("pia", "publisher").put("/grades/1", `{"kanji":"山"}`).status() == 403
    expect anonymous().put("/grades/1", `{"kanji":"山"}`).status() == 401
  })
}
