// The routes by which a coach writes programs.
import error
import format { Flat }
import json { Json }
import server/http { Created, Reply, Request, Response, SignedIn }
import server/verbs { Verbs }
import ./access
import ./program { Program }
import ./state { Authored, database }

pub fn add_routes(edit router: http.Router<Text>) {
  router.write("POST /programs", create)
  router.read("GET /programs", list)
  router.read("GET /programs/:id", show)
  router.write("PUT /programs/:id", rewrite)
  router.write("DELETE /programs/:id", delete)
}

data ProgramReply is Json { id: Text, program: Flat<Program> }
data Listed is Json { id: Text, name: Text }
data ProgramsReply is Json { programs: List<Listed> }

fn create(caller: SignedIn<Text>, request: Request, program: Program) -> Response {
  database.write(request, caller, (state, tx) => {
    id = tx.new_id()
    state.programs.insert(id, Authored { author: tx.user_id, content: program })
    Created(ProgramReply { id, program: Flat(program) }).respond()
  })
}

fn list(caller: SignedIn<Text>, request: Request) -> ProgramsReply {
  database.read(request, state => {
    rows = state.programs.all_with_key(it => it.author, caller.id).to_list()
    ProgramsReply { programs: rows.map(((id, row)) => Listed { id, name: row.content.name }) }
  })
}

fn show(_: SignedIn<Text>, request: Request, id: Str) -> ProgramReply {
  database.read(request, state => ProgramReply {
    id,
    program: Flat(error.found(state.programs.get(id)).content),
  })
}

fn rewrite(caller: SignedIn<Text>, request: Request, id: Str, program: Program) -> Response {
  database.write(request, caller, (state, tx) => {
    access.check_author(state.programs.get(id), tx)
    state.programs.put(id, Authored { author: tx.user_id, content: program })
    http.json_of(200, ProgramReply { id, program: Flat(program) })
  })
}

fn delete(caller: SignedIn<Text>, request: Request, id: Str) -> Response {
  database.write(request, caller, (state, tx) => {
    access.check_author(state.programs.get(id), tx)
    state.programs.remove(id)
    http.empty(204)
  })
}
