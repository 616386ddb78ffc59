// The routes by which a keeper lists a gym's bars and plates.
import error
import format { Flat }
import json { Json }
import server/http { Created, Reply, Request, Response, SignedIn }
import server/verbs { Verbs }
import ./access
import ./gym { Gym }
import ./state { Authored, database }

pub fn add_routes(edit router: http.Router<Text>) {
  router.write("POST /gyms", create)
  router.read("GET /gyms", list)
  router.read("GET /gyms/:id", show)
  router.write("PUT /gyms/:id", rewrite)
  router.write("DELETE /gyms/:id", delete)
}

data GymReply is Json { id: Text, gym: Flat<Gym> }
data Listed is Json { id: Text, name: Text }
data GymsReply is Json { gyms: List<Listed> }

fn create(caller: SignedIn<Text>, request: Request, gym: Gym) -> Response {
  database.write(request, caller, (state, tx) => {
    id = tx.new_id()
    state.gyms.insert(id, Authored { author: tx.user_id, content: gym })
    Created(GymReply { id, gym: Flat(gym) }).respond()
  })
}

fn list(caller: SignedIn<Text>, request: Request) -> GymsReply {
  database.read(request, state => {
    rows = state.gyms.all_with_key(it => it.author, caller.id).to_list()
    GymsReply { gyms: rows.map(((id, row)) => Listed { id, name: row.content.name }) }
  })
}

fn show(_: SignedIn<Text>, request: Request, id: Str) -> GymReply {
  database.read(request, state => GymReply {
    id,
    gym: Flat(error.found(state.gyms.get(id)).content),
  })
}

fn rewrite(caller: SignedIn<Text>, request: Request, id: Str, gym: Gym) -> Response {
  database.write(request, caller, (state, tx) => {
    access.check_author(state.gyms.get(id), tx)
    state.gyms.put(id, Authored { author: tx.user_id, content: gym })
    http.json_of(200, GymReply { id, gym: Flat(gym) })
  })
}

fn delete(caller: SignedIn<Text>, request: Request, id: Str) -> Response {
  database.write(request, caller, (state, tx) => {
    access.check_author(state.gyms.get(id), tx)
    state.gyms.remove(id)
    http.empty(204)
  })
}
