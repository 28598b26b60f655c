// The routes for the house's vocabulary, which all books share.
import json { Json }
import server/http { Request, Response, SignedIn }
import server/verbs { Verbs }
import ./access { Editor }
import ./revisions
import ./state { database, State }
import ./vocabulary { Lines }

pub fn add_routes(edit router: http.Router<Text>) {
  router.read("GET /vocabulary", show)

  // allow(mass-assignment): an editor chooses every field of a line
  router.write("PUT /vocabulary", put)
}

// In a request, `revision` is the one that the editor started from.
data HouseLines is Json { revision: Int, vocabulary: Lines }

fn current(state: State) -> HouseLines {
  HouseLines { revision: state.vocabulary_revision, vocabulary: state.house_lines() }
}

fn show(_: SignedIn<Text>, request: Request) -> HouseLines {
  database.read(request, state => current(state))
}

fn put(editor: Editor, request: Request, new: HouseLines) -> Response {
  database.write(request, editor.caller, (state, _) => {
    if not state.replace_house_lines(new.revision, new.vocabulary) {
      fail revisions.stale(state.vocabulary_revision)
    }

    http.json_of(200, current(state))
  })
}
