// Which pages a proofreader has to inspect, or inspect again.
import server/scenarios
import ../helpers { settled }
import ./requests { hire_team, id_of, log_in, numbers, shown, Team, with_server }

with scenarios

fn Team.awaiting(self, edition: Str) -> Text { @pages(edition).json_at("awaiting") }

test "only the pages that an edit changes have to be inspected again" {
  with_server(() => {
    team = hire_team()
    book = team.approved_book("山だ\nああ\n山へ\nいい\n")
    edition = team.put_edition(book, height: 4, first_page: 2)
    first = team.pages(edition)
    expect first.json_at("awaiting") == "[2,3,4,5]"
      and first.text_at("pages.0.status") == "uninspected"
    expect team.inspect(edition, first).status() == 204
    expect team.awaiting(edition) == "[]"

    expect team.revise(book, 1, "山だ\nああ\n山を\nいい\n").status() == 200
    expect team.approve(book, 2).status() == 200
    shifted = team.proofreader.get("{edition}/pages?awaiting=true")
    expect shown(shifted) == "山(やま)を\n" and shifted.text_at("pages.0.status") == "shifted"

    expect team.inspect(edition, first).text_at("error") == "stale_page"
    expect team.inspect(edition, shifted).status() == 204
    expect team.awaiting(edition) == "[]"

    // The book loses its last page, and what's left is otherwise the same.
    expect team.revise(book, 2, "山だ\nああ\n山を\n").status() == 200
    expect team.approve(book, 3).status() == 200
    expect team.awaiting(edition) == "[4]"
  })
}

test "a change of a reading, a grade's list or the format shifts pages too" {
  with_server(() => {
    team = hire_team()
    book = team.approved_book("今日\n山")
    edition = team.put_edition(book, height: 4, first_page: 2, grade: 1)
    expect team.settle(book, [settled(1, 1, "今日", "きょう")]).status() == 200
    expect team.inspect(edition, team.pages(edition)).status() == 204

    expect team.settle(book, [settled(1, 1, "今日", "こんにち")]).status() == 200
    expect team.awaiting(edition) == "[2]"
    team.set_list(1, "山")
    expect team.awaiting(edition) == "[2,3]"

    expect team.inspect(edition, team.pages(edition)).status() == 204
    taller = `{"grade":1,"column_height":9,"columns_per_page":1,"first_page":2}`
    expect team.editor.put(edition, taller).status() == 200
    expect team.awaiting(edition) == "[2,3]"
  })
}

test "a page with room for more columns has shifted, even if it holds the same ones" {
  with_server(() => {
    team = hire_team()
    book = team.approved_book("山")
    edition = team.put_edition(book, height: 4, first_page: 2)
    expect team.inspect(edition, team.pages(edition)).status() == 204
    wider = `{"grade":0,"column_height":4,"columns_per_page":2,"first_page":2}`
    expect team.editor.put(edition, wider).status() == 200
    expect team.pages(edition).text_at("pages.0.status") == "shifted"
  })
}

test "a page that only becomes the first needn't be inspected again" {
  with_server(() => {
    team = hire_team()
    book = team.approved_book("あ\nい\nう")
    edition = team.put_edition(book, height: 10)
    expect team.inspect(edition, team.pages(edition)).status() == 204

    expect team.rewrite(book, "い\nう").status() == 200
    proof = team.pages(team.put_edition(book, height: 10, first_page: 2))
    expect numbers(proof) == [(2, 1), (3, 1)]
    for at in 0..2 { expect proof.text_at("pages.{at}.status") == "inspected" }
    expect team.release(edition, proof).status() == 201
  })
}

test "an inspection stays valid after its proofreader is disabled" {
  with_server(() => {
    (admin, team) = (log_in("root"), hire_team("kodama"))
    edition = team.put_edition(team.approved_book("あ"), height: 10)
    expect team.inspect(edition, team.pages(edition)).status() == 204
    expect admin.delete("/staff/{id_of("kodama_proofreader", admin)}").status() == 204

    proof = team.publisher.get("{edition}/pages")
    expect proof.text_at("pages.0.status") == "inspected"
    expect team.release(edition, proof).status() == 201
  })
}
