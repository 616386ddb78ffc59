// The routes by which a keeper lists a gym's bars and plates.
import format { Flat }
import json { Json }
import server/http { Created, Reply, Request, Response, SignedIn }
import server/verbs { Verbs }
import ./gym { Gym }
import ./state { Authored, database }

pub fn add_routes(edit router: http.Router<Text>) { router.write("POST /gyms", create) }

data GymReply is Json { id: Text, gym: Flat<Gym> }

fn create(caller: SignedIn<Text>, request: Request, gym: Gym) -> Response {
  database.write(request, caller, (state, tx) => {
    id = tx.new_id()
    state.gyms.insert(id, Authored { author: tx.user_id, content: gym })
    Created(GymReply { id, gym: Flat(gym) }).respond()
  })
}
