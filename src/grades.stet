// The routes for the lists of kanji by grade, which all books share.
import json { Json }
import server/http { Request, Response }
import server/verbs { Verbs }
import ./access { Editor }
import ./state { database, Grade, KanjiList }

pub fn add_routes(edit router: http.Router<Text>) { router.write("PUT /grades/:grade", put) }

data NewList is Json { kanji: KanjiList }
data ListView is Json { grade: Int, kanji: Text }

fn put(editor: Editor, request: Request, grade: Grade, new: NewList) -> Response {
  database.write(request, editor.caller, (state, _) => {
    state.grades.put(grade, new.kanji)
    http.json_of(200, ListView { grade, kanji: new.kanji })
  })
}
