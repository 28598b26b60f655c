// The routes for the house's vocabulary, which all books share.
import json { Json }
import server/http { Request, Response, SignedIn }
import server/verbs { Verbs }
import ./access { Editor }
import ./state { database, house_key }
import ./vocabulary { Lines }

pub fn add_routes(edit router: http.Router<Text>) {
  router.read("GET /vocabulary", show)

  // allow(mass-assignment): an editor chooses every field of a line
  router.write("PUT /vocabulary", put)
}

data HouseLines is Json { vocabulary: Lines }

fn show(_: SignedIn<Text>, request: Request) -> HouseLines {
  database.read(request, state => HouseLines { vocabulary: state.house_lines() })
}

fn put(editor: Editor, request: Request, new: HouseLines) -> Response {
  database.write(request, editor.caller, (state, _) => {
    state.vocabulary.put(house_key, new.vocabulary)
    http.json_of(200, new)
  })
}
