// Releasing an edition, even amid races and failures.
import tasks
import server/scenarios { anonymous }
import ./requests { hire_team, released, shown, with_server }

with scenarios

test "a release waits for every page's inspection, and then stays as it was" {
  with_server(() => {
    team = hire_team()
    book = team.approved_book("山だ\n湖だ")
    edition = team.put_edition(book, height: 4, first_page: 2)
    first = team.pages(edition)
    expect team.release(edition, first).text_at("error") == "not_inspected"
    expect anonymous().get(released(edition)).status() == 404

    expect team.inspect(edition, first).status() == 204
    expect team.release(edition, first).int_at("number") == 1
    expect team.release(edition, first).text_at("error") == "already_released"

    expect team.revise(book, 1, "山だ\n湖へ").status() == 200
    expect team.approve(book, 2).status() == 200
    second = team.pages(edition)
    expect team.release(edition, first).text_at("error") == "stale_proof"
    expect team.release(edition, second).text_at("error") == "not_inspected"
    expect shown(anonymous().get(released(edition))) == "山(やま)だ\n|湖(みずうみ)だ"

    expect team.inspect(edition, second).status() == 204
    expect team.release(edition, second).int_at("revision") == 2
    expect shown(anonymous().get(released(edition))) == "山(やま)だ\n|湖(みずうみ)へ"
    expect shown(anonymous().get("{released(edition)}/1")) == "山(やま)だ\n|湖(みずうみ)だ"
    expect anonymous().get("/releases").int_at("releases.size") == 2
  })
}

test "a release that races an approval or another release is made at most once, of the right text" {
  with_server(() => {
    team = hire_team()
    book = team.approved_book("山だ")
    edition = team.put_edition(book, height: 4, first_page: 2)
    proof = team.pages(edition)
    expect team.inspect(edition, proof).status() == 204
    expect team.revise(book, 1, "湖だ").status() == 200

    statuses = simulate(only: [], () => tasks.map_index(3, i => {
      if i == 1 { team.approve(book, 2).status() } else { team.release(edition, proof).status() }
    }))

    latest = anonymous().get(released(edition))
    if statuses.has(201) {
      expect statuses.sorted() == [200, 201, 409]
      expect shown(latest) == "山(やま)だ" and latest.int_at("revision") == 1
    } else {
      expect statuses == [409, 200, 409] and latest.status() == 404
    }
  })
}

test "whatever fails, an acknowledged release is kept, and a retry doesn't make a second" {
  with_server(() => {
    team = hire_team()
    book = team.approved_book("山だ")
    edition = team.put_edition(book, height: 4, first_page: 2)
    proof = team.pages(edition)
    expect team.inspect(edition, proof).status() == 204

    reply = simulate(() => team.release(edition, proof))
    was_saved = anonymous().get(released(edition)).status() == 200
    if reply.end is :status(201) { expect was_saved }
    expect team.release(edition, proof).status() == if was_saved { 409 } else { 201 }
    expect anonymous().get("/releases").int_at("releases.size") == 1
    expect shown(anonymous().get(released(edition))) == "山(やま)だ"
  })
}
