// The grades' lists, and the pages that an edition gets from them and its settings.
import server/scenarios { anonymous }
import ./requests { hire, hire_team, shown, with_server }

with scenarios

test "only an editor sets a grade's list, and only to kanji" {
  with_server(() => {
    editor = hire("eri", "editor")
    expect editor.put("/grades/1", `{"kanji":"山川"}`).text_at("kanji") == "山川"
    expect editor.get("/grades").json_at("grades") == `[{"grade":1,"kanji":"山川"}]`
    expect editor.put("/grades/1", `{"kanji":"山、川"}`).status() == 400
    expect editor.put("/grades/13", `{"kanji":"山"}`).status() == 404
    expect hire("pia", "publisher").put("/grades/1", `{"kanji":"山"}`).status() == 403
    expect anonymous().put("/grades/1", `{"kanji":"山"}`).status() == 401
  })
}

test "each edition aids what its readers haven't learned by their grade" {
  with_server(() => {
    team = hire_team()
    team.set_list(1, "山")
    team.set_list(3, "湖")
    book = team.approved_book("山と湖。")
    youngest = team.put_edition(book, height: 4, first_page: 2)
    expect shown(team.pages(youngest)) == "山(やま)と湖(みずうみ)。"
    expect shown(team.pages(team.put_edition(book, height: 4, first_page: 2, grade: 1)))
      == "山と湖(みずうみ)。"
    expect shown(team.pages(team.put_edition(book, height: 4, first_page: 2, grade: 2)))
      == "山と湖(みずうみ)。"
    expect shown(team.pages(team.put_edition(book, height: 4, first_page: 2, grade: 3)))
      == "山と湖。"
    expect team.editor.get("{book}/editions").int_at("editions.size") == 4
  })
}

test "an edit moves the aids along with the breaks, once it's approved" {
  with_server(() => {
    team = hire_team()
    book = team.approved_book("山のうえの、山へ")
    edition = team.put_edition(book, height: 4, first_page: 2)
    expect team.revise(book, 1, "山のずっとうえの、山へ").status() == 200
    expect shown(team.pages(edition)) == "山(やま)のうえ|の、山へ"
    expect team.approve(book, 2).status() == 200
    expect shown(team.pages(edition)) == "山(やま)のずっ|とうえの、|山(やま)へ"
  })
}

test "an edition has no pages until its text is approved and its readings are known" {
  with_server(() => {
    team = hire_team()
    book = team.draft("今日の山")
    edition = team.put_edition(book, height: 4, first_page: 2)
    expect team.pages(edition).text_at("error") == "not_approved"
    expect team.approve(book, 1).status() == 200
    expect team.pages(edition).text_at("error") == "open_questions"
    expect team.pages("{book}/editions/missing").status() == 404
  })
}

test "an edition of over 10,000 pages is refused, until its pages have more columns" {
  with_server(() => {
    team = hire_team()
    book = team.approved_book("あ\n".repeat(10_000) + "あ")
    refusal = team.pages(team.put_edition(book, height: 10))
    expect refusal.status() == 409 and refusal.text_at("error") == "too_many_pages"
    expect team.pages(team.put_edition(book, height: 10, columns: 2)).int_at("pages.size") == 5_001
  })
}

test "an edition's name has at most 64 characters, and no capital" {
  with_server(() => {
    team = hire_team()
    book = team.approved_book("あ")
    settings = `{"grade":0,"column_height":10,"columns_per_page":1}`
    expect team.editor.put("{book}/editions/{"a".repeat(64)}", settings).status() == 200
    expect team.editor.put("{book}/editions/{"a".repeat(65)}", settings).status() == 404
    expect team.editor.put("{book}/editions/Big", settings).status() == 404
  })
}
