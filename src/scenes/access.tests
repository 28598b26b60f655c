// Who may call each route, and that no request breaks a rule of the store.
import json
import server/access_test { Customer }
import server/request_search
import server/scenarios { anonymous }
import ../helpers { settled }
import ./requests { add_account, hire_team, log_in, with_server }
import ./samples { house_lines, usual_glossary }

with scenarios

// Takes a book all the way to its release. `access_test` and `request_search` find each route by
// themselves, and copy the requests that are made here.
fn set_up_house(name: Str) -> Customer {
  (admin, team) = (log_in("root"), hire_team(name))
  team.set_list(1, "山")
  lines = [house_lines[0], `{"word":"山","reading":"やま","known_from":1,"every_time":true}`]
  expect team.set_house_lines(lines).status() == 200
  book = team.draft("山の{name}", lines: lines, title: name)
  expect team.revise(book, 1, "今日の山\n{name}").status() == 200
  expect team.editor.patch(book, `{"revision":2,"glossary":` + usual_glossary + "}").status() == 200
  expect team.draft_lines(book, lines).status() == 200
  expect team.approve(book, 4).status() == 200
  expect team.settle(book, [settled(1, 1, "今日", "きょう")]).status() == 200
  edition = team.put_edition(book, height: 4, first_page: 2)
  proof = team.pages(edition)
  expect team.inspect(edition, proof).status() == 204
  expect team.release(edition, proof).status() == 201

  expect add_account(admin, "{name}_spare", "editor").status() == 201
  change = json.object()
    .put("old_password", "{name}_spare password")
    .put("password", "a new password for {name}")
  expect log_in("{name}_spare").post("/password", change.finish()).status() == 200

  own = "/login /logout /password"
  edits = "/grades/:grade /vocabulary /books /books/:id /books/:id/editions/:name"
  checks = "/books/:id/approved /books/:id/settlements /books/:id/editions/:name/inspections"
  Customer {
    people: [team.editor, team.proofreader, team.publisher],
    staff: [admin],
    staff_only: ["/staff/*"],
    refused: [
      (team.editor, "POST PUT PATCH DELETE /* except {own} {edits}"),
      (team.proofreader, "POST PUT PATCH DELETE /* except {own} {checks}"),
      (team.publisher, "POST PUT PATCH DELETE /* except {own} /books/:id/editions/:name/releases"),
      (admin, "POST PUT PATCH DELETE /* except {own} /staff/*"),
    ],
  }
}

test "a stranger can ask whether the service is up" {
  with_server(() => { expect anonymous().get("/healthz").status() == 200 })
}

// All staff work for one house, and share its books.
test "each role can do only its own job, and a stranger sees only releases" {
  set_time_limit(5m)
  access_test.run(with_server, set_up_house, [:shared("/*"), :shared_reply("GET /releases/*")])
}

test "no sequence of requests breaks a rule" (seed: request_search.Seed) {
  set_time_limit(5m)
  request_search.run(with_server, seed, set_up_house)
}
