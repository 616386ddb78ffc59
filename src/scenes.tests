// What the tests that run the whole server have in common.
import json
import server/scenarios { Reply, TestClient, anonymous, as_user }
import ./bodies { Program }
import ./gym { Gym }
import ./main
import ./samples
import ./values { Weight }

pub fn with_server(scene: fn()) { scenarios.run(main.main, scene) }

pub fn sign_up(name: Str) -> TestClient { enter("/join", name) }

pub fn log_in(name: Str) -> TestClient { enter("/login", name) }

fn enter(path: Str, name: Str) -> TestClient {
  as_user(name).with_login(anonymous().post(path, "name={name}&password={name}+password", :form))
}

// These two return the new id.
pub fn add_gym(keeper: TestClient, gym: Gym) -> Text {
  keeper.post("/gyms", json.encode(gym)).text_at("id")
}

pub fn add_program(coach: TestClient, program: Program) -> Text {
  coach.post("/programs", json.encode(program)).text_at("id")
}

// Kim keeps the gym, and Cal has written the program that Ann follows.
pub data Crew { kim: TestClient, cal: TestClient, ann: TestClient, gym: Text, program: Text }

pub fn Crew.new(gym: Gym = samples.rig, program: Program = bodies.hitch) -> Crew {
  (kim, cal) = (sign_up("kim"), sign_up("cal"))
  gym_id = add_gym(kim, gym)
  program_id = add_program(cal, program)
  Crew { kim, cal, ann: sign_up("ann"), gym: gym_id, program: program_id }
}

// The body for POST /session. `more` is further JSON fields, each after a comma.
pub fn session_body(program: Str, gym: Str, more: Str = "") -> Text {
  "\{\"program\":\"{program}\",\"workout\":\"a\",\"gym\":\"{gym}\"{more}}"
}

// Starts a session for Ann.
pub fn Crew.start(self, more: Str = "") -> Reply {
  @ann.post("/session", session_body(@program, @gym, more))
}

pub fn Crew.restock(self, gym: Gym) {
  expect @kim.put("/gyms/{@gym}", json.encode(gym)).status() == 200
}

pub fn Crew.rewrite(self, program: Program) {
  expect @cal.put("/programs/{@program}", json.encode(program)).status() == 200
}

pub fn Crew.end(self) { expect @ann.delete("/session").status() == 204 }

// Starts a new session for Ann in that gym.
pub fn Crew.visit(self, gym: Gym) -> Reply {
  _ = @ann.delete("/session")
  Crew { ..self, gym: add_gym(@kim, gym) }.start()
}

// Ann completes the program's first set at home, which is neither easy nor failed.
pub fn opening(program: Program) -> Crew {
  crew = Crew(samples.home, program)
  expect report(crew.ann, crew.start(), 5, 8).status() == 200
  crew
}

// The next set's target, load, what's due and why.
pub fn next_of(reply: Reply) -> Text {
  (kg, due) = (reply.json_at("next.kg"), reply.json_at("next.due_kg"))
  "{reply.int_at("next.target_reps")} at {kg}, due {due}, {reply.text_at("next.reason")}"
}

// Logs a set of Ann's own.
pub fn Crew.squat(
  self,
  kg: Weight,
  failed: Bool = false,
  working: Bool = false,
  reps: Int = 5,
  effort: Int = 8,
) {
  body = own_set(@gym, "Squat", kg, failed, working, reps, effort)
  expect @ann.post("/sets", body).status() == 201
}

pub fn number_of(reply: Reply) -> Int { reply.int_at("next.number") }

// Reports the set that `shown` prescribed.
pub fn report(lifter: TestClient, shown: Reply, reps: Int, effort: Int) -> Reply {
  body =
    json.object().put("number", shown.int_at("next.number")).put("reps", reps).put("effort", effort)
  lifter.post("/session/sets", body.finish())
}

// The body for POST /sets. It leaves `working` out unless that's true.
pub fn own_set(
  gym: Str,
  exercise: Str,
  kg: Weight,
  failed: Bool,
  working: Bool = false,
  reps: Int = 5,
  effort: Int = 8,
) -> Text {
  body = json.object()
    .put("exercise", exercise)
    .put("gym", gym)
    .put("kg", kg)
    .put("reps", reps)
    .put("effort", effort)
    .put("failed", failed)
  if working { body.put("working", true).finish() } else { body.finish() }
}
