// Reading a release with other page numbers.
import tasks
import server/scenarios { anonymous, kill, start, wait }
import ../helpers { settled }
import ./requests { hire_team, numbers, read_from, shown, Team, with_server }

with scenarios

// Returns the path of a book with four short paragraphs, and the public path of its edition a.
fn Team.publish_story(self) -> (Text, Text) {
  book = @approved_book("湖へ。\n山へ。\n湖だ。\nおわり。")
  (book, @publish(@put_edition(book, height: 10, first_page: 1, grade: 1, name: "a")))
}

const story_columns = "湖(みずうみ)へ。\n|山(やま)へ。\n|湖(みずうみ)だ。\n|おわり。"

test "anyone reads a release from another page, and only its numbers differ" {
  with_server(() => {
    (_, a) = hire_team().publish_story()
    wait(1h)
    (original, moved) = (anonymous().get(a), read_from(a, 41))
    expect numbers(moved) == [(41, 20), (42, 21), (43, 21), (44, 22)]
    expect shown(moved) == story_columns and moved.int_at("number") == 1
    expect moved.json_at("format") == `{"column_height":10,"columns_per_page":1,"first_page":41}`
    for field in ["book", "edition", "title", "revision", "grade", "released_at"] {
      expect moved.json_at(field) == original.json_at(field)
    }

    for at in 0..4 {
      expect moved.json_at("pages.{at}.columns") == original.json_at("pages.{at}.columns")
    }
  })
}

test "other page numbers change nothing for anyone, at once or after a restart" {
  with_server(() => {
    team = hire_team()
    (book, a) = team.publish_story()
    original = anonymous().get(a)
    expect numbers(original) == [(1, 0), (2, 1), (3, 1), (4, 2)]

    replies = simulate(only: [], () => tasks.map_index(3, i => {
      if i == 1 { anonymous().get(a) } else { read_from(a, 41 + i) }
    }))

    expect replies.map(reply => numbers(reply)[0]) == [(41, 20), (1, 0), (43, 21)]
    for is_restarted in [false, true] {
      if is_restarted {
        kill()
        start([])
      }

      expect anonymous().get(a).body == original.body and read_from(a, 1).body == original.body
      listed = anonymous().get("/releases")
      expect listed.int_at("releases.size") == 1
      expect listed.int_at("releases.0.format.first_page") == 1

      proof = team.pages("{book}/editions/a")
      expect numbers(proof) == numbers(original)
      for at in 0..4 { expect proof.text_at("pages.{at}.status") == "inspected" }
    }
  })
}

test "a release can be numbered from an earlier page, or on past 10,000" {
  with_server(() => {
    team = hire_team()
    (book, _) = team.publish_story()
    b = team.publish(team.put_edition(book, height: 10, first_page: 10, grade: 1, name: "b"))
    expect numbers(read_from(b, 2)) == [(2, 1), (3, 1), (4, 2), (5, 2)]
    expect numbers(read_from(b, 10_000))
      == [(10_000, 5_000), (10_001, 5_000), (10_002, 5_001), (10_003, 5_001)]
  })
}

test "a renumbered release is as it was released, whatever has changed since" {
  with_server(() => {
    team = hire_team()
    (book, a) = team.publish_story()
    team.set_list(1, "山")
    expect team.rewrite(book, "湖へ。\n山へ。\n湖だ。").status() == 200
    first = read_from(a, 7)
    expect numbers(first) == [(7, 3), (8, 4), (9, 4), (10, 5)] and shown(first) == story_columns

    second = read_from(team.publish("{book}/editions/a"), 7)
    expect second.int_at("number") == 2 and numbers(second) == [(7, 3), (8, 4), (9, 4)]
    expect shown(second) == "湖(みずうみ)へ。\n|山へ。\n|湖(みずうみ)だ。"
    expect read_from("{a}/1", 7).body == first.body
  })
}

test "a first page that can't be used gets 400, and a missing release 404" {
  with_server(() => {
    (_, a) = hire_team().publish_story()
    for path in [a, "{a}/1"] {
      for bad in ["0", "10001", "-1", "ten", "", "1.5", "99999999999999999999", "1&first_page=3"] {
        reply = anonymous().get("{path}?first_page={bad}")
        expect reply.status() == 400 and reply.text_at("message").contains("first_page")
      }
    }

    for missing in ["{a}/3", "{a}-b"] { expect read_from(missing, 41).status() == 404 }
  })
}

test "a release moves by an odd number of pages only if no word would lose its aid" {
  with_server(() => {
    team = hire_team()
    (book, a) = team.publish_story()
    moved = read_from(a, 40)
    expect numbers(moved) == [(40, 20), (41, 20), (42, 21), (43, 21)]
    expect shown(moved) == story_columns

    // From page 1, the second 湖 faces the first. From page 2, it doesn't.
    expect team.rewrite(book, "山へ。\n湖へ。\n湖だ。").status() == 200
    odd = team.publish("{book}/editions/a")
    even = team.publish(team.put_edition(book, height: 10, first_page: 2, grade: 1, name: "b"))
    for path in [odd, "{odd}/2"] {
      expect shown(read_from(path, 41)) == "山(やま)へ。\n|湖(みずうみ)へ。\n|湖だ。"
      refused = read_from(path, 40)
      expect refused.status() == 400 and refused.text_at("error") == "lost_aid"
      expect refused.text_at("message")
        == "first_page must be odd for this release, or a word on page 42 could have no aid on its spread"
    }

    expect shown(read_from(even, 41)) == "山(やま)へ。\n|湖(みずうみ)へ。\n|湖(みずうみ)だ。"
    expect read_from("{odd}/1", 40).body == moved.body
  })
}

test "the aid of a word in a divided run isn't lost either" {
  with_server(() => {
    team = hire_team()
    team.set_list(1, "山")
    book = team.approved_book("湖へ。\n山湖だ。")
    expect team.settle(book, [settled(2, 1, "山", "やま")]).status() == 200
    expect team.settle(book, [settled(2, 2, "湖", "みずうみ")]).status() == 200
    a = team.publish(team.put_edition(book, height: 10, first_page: 2, grade: 1, name: "a"))
    expect shown(read_from(a, 4)) == "湖(みずうみ)へ。\n|山湖だ。"
    expect read_from(a, 3).text_at("message").starts_with("first_page must be even")
  })
}
