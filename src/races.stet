// The routes for setting up a race and looking at it.
import json { Json }
import server/http { Created, Reply, Request, Response, SignedIn }
import server/verbs { Verbs }
import ./state { database, Name, Race }

pub fn add_routes(edit router: http.Router<Text>) { router.write("POST /races", create) }

data NewRace is Json { name: Name, starts_at: Moment }
data NewId is Json { id: Text }

fn create(caller: SignedIn<Text>, request: Request, new: NewRace) -> Response {
  database.write(request, caller, (state, tx) => {
    id = tx.new_id()
    state.races.insert(id, Race { organizer: tx.user_id, name: new.name, starts_at: new.starts_at })
    Created(NewId { id }).respond()
  })
}
