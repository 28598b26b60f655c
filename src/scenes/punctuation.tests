// An edition's rules about the marks at the ends of a column.
import json
import server/scenarios
import ./requests { hire_team, shown, with_server }

with scenarios

test "an editor's punctuation rules replace the usual ones" {
  with_server(() => {
    team = hire_team()
    book = team.approved_book("「わーーーっ」")
    edition = team.put_edition(book, height: 4, first_page: 2)
    expect team.pages(edition).text_at("error") == "too_long"

    loose = `{"grade":0,"column_height":3,"columns_per_page":1,"punctuation":{"not_at_start":"」"}}`
    expect team.editor.put(edition, loose).status() == 200
    expect shown(team.pages(edition)) == "「わー|ーー|っ」"
  })
}

test "the usual rules keep double prime quotes and ‼ with their text" {
  with_server(() => {
    team = hire_team()
    book = team.approved_book("\u{301d}あいう\u{301f}と\nあいうえ‼\nあいう\u{301d}え\u{301f}")
    edition = team.put_edition(book, height: 4, first_page: 2)
    expect shown(team.pages(edition))
      == "\u{301d}あい|う\u{301f}と\n|あいう|え‼\n|あいう|\u{301d}え\u{301f}"
  })
}

// The usual marks, by the kind that typesetters know them as. Each bracket is beside its partner.
const brackets = "「」『』（）［］\u{ff5b}\u{ff5d}〈〉《》【】〔〕“”‘’\u{301d}\u{301f}()｢｣"

const stops = "、。，．｡､・･：；？！?!‼⁉"
const lengtheners = "ーｰ〜～…‥"
const repeat_marks = "々〻ゝゞヽヾ"
const small_kana = "ぁぃぅぇぉっゃゅょゎァィゥェォッャュョヮヵヶｧｨｩｪｫｯｬｭｮ"

test "the usual rules keep every kind of mark from the wrong end of a column, and nothing else" {
  with_server(() => {
    team = hire_team()
    pairs = brackets.char_list().chunks(2).map(pair => (pair[0], pair[1]))
    opening = pairs.map(pair => pair.0)
    closing =
      pairs.map(pair => pair.1) + (stops + lengtheners + repeat_marks + small_kana).char_list()

    // Each paragraph has a mark at the foot of a full column, or just past it.
    paragraphs = opening.map(mark => "あいう{mark}え") + closing.map(mark => "あいうえ{mark}」")
    expected = opening.map(mark => "あいう|{mark}え") + closing.map(mark => "あいう|え{mark}」")
    book = team.approved_book(paragraphs.join("\n"))
    edition = team.put_edition(book, height: 4, first_page: 2)
    expect shown(team.pages(edition)) == expected.join("\n|")

    usual = team.editor.get("{book}/editions")
    for (rule, marks) in [("not_at_start", closing), ("not_at_end", opening)] {
      expect usual.text_at("editions.0.settings.punctuation.{rule}").char_list().sorted()
        == marks.sorted()
    }
  })
}

test "a mark that's listed just before a half-width voicing mark still counts" {
  with_server(() => {
    team = hire_team()
    book = team.approved_book("ｱｲｶﾞ･ｴ")
    edition = team.put_edition(book, height: 4, first_page: 2)
    half =
      `{"grade":0,"column_height":3,"columns_per_page":1,"punctuation":{"not_at_start":"､･ﾞﾟ"}}`
    expect team.editor.put(edition, half).status() == 200
    expect shown(team.pages(edition)) == "ｱｲ|ｶﾞ･ｴ"
  })
}

test "a voiced mark keeps its rule, as one code point or as two" {
  with_server(() => {
    team = hire_team()
    book = team.approved_book("あのいすゞ\nあのいすゝ\u{3099}")
    edition = team.put_edition(book, height: 4, first_page: 2)
    for mark in ["ゞ", "ゝ\u{3099}"] {
      settings = json.object().put("grade", 0).put("column_height", 4).put("columns_per_page", 1)
      body = settings.object("punctuation", json.object().put("not_at_start", mark)).finish()
      expect team.editor.put(edition, body).status() == 200
      expect shown(team.pages(edition)) == "あのい|すゞ\n|あのい|すゝ\u{3099}"
    }
  })
}
