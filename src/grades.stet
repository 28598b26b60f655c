// The routes for the lists of kanji by grade, which all books share.
import json { Json }
import server/http { Request, Response, SignedIn }
import server/verbs { Verbs }
import ./access { Editor }
import ./state { database, Grade, KanjiList }

pub fn add_routes(edit router: http.Router<Text>) {
  router.read("GET /grades", list)
  router.write("PUT /grades/:grade", put)
}

data NewList is Json { kanji: KanjiList }
data ListView is Json { grade: Int, kanji: Text }
data ListsView is Json { grades: List<ListView> }

fn list(_: SignedIn<Text>, request: Request) -> ListsView {
  database.read(request, state => ListsView {
    grades: state.grades.all().to_list().map(((grade, kanji)) => ListView { grade, kanji }),
  })
}

fn put(editor: Editor, request: Request, grade: Grade, new: NewList) -> Response {
  database.write(request, editor.caller, (state, _) => {
    state.grades.put(grade, new.kanji)
    http.json_of(200, ListView { grade, kanji: new.kanji })
  })
}
