// Scenes in which a lifter is asked for more repetitions than the coach's `reps`.
import server/scenarios { Reply, day, wait }
import ./scenes { Crew, crew, home_gym, number_of, report, with_server }

// Every gym has one 20 kg barbell.
fn gym_with(plates: Str) -> Text {
  `{"name":"Gym","bars":[{"name":"Olympic","kind":"barbell","kg":20}],"plates":[P]}`.replace(
    "P",
    plates,
  )
}

// It stops at 60 kg.
const small = gym_with(`{"kg":10,"count":2},{"kg":5,"count":4}`)

const ten_squats = `
  {"name":"Squats","long_break":{"days":14,"lower_by_percent":20},
   "exercises":[{"name":"Squat","bar":"barbell","start_kg":140,"reps":5,"max_reps":20}],
   "workouts":[{"name":"A","blocks":[{"exercise":"Squat","sets":10}]}]}
  `

fn squats_from(start_kg: Int) -> Text { ten_squats.replace("140", "{start_kg}") }

// Starts a new session for Ann in that gym.
fn Crew.visit(self, gym: Str, more: Str = "") -> Reply {
  _ = @ann.delete("/session")
  Crew { ..self, gym: @kim.post("/gyms", gym).text_at("id") }.start(more)
}

// Ann completes the program's first set at home, which is neither easy nor failed.
fn opening(program: Str) -> Crew {
  rig = crew(home_gym, program)
  expect report(rig.ann, rig.start(), 5, 8).status() == 200
  rig
}

fn next_of(reply: Reply) -> Text {
  (kg, due) = (reply.json_at("next.kg"), reply.json_at("next.due_kg"))
  "{reply.int_at("next.target_reps")} at {kg}, due {due}, {reply.text_at("next.reason")}"
}

test "a light set that's failed is an ordinary failure, at the load on the bar" with scenarios {
  with_server(() => {
    rig = opening(squats_from(140))
    wait(day)
    light = rig.visit(small)
    expect next_of(light) == "20 at 60.00, due 140.00, same_load" and light.int_at("next.reps") == 5
    expect next_of(report(rig.ann, light, 4, 8)) == "7 at 50.00, due 54.00, back_off"
    expect next_of(rig.visit(home_gym)) == "6 at 52.50, due 54.00, back_off"
  })
}

test "a set keeps its number for a new due_kg, but not for a new target" with scenarios {
  with_server(() => {
    rig = opening(squats_from(140))
    first = rig.visit(small)
    rig.squat(100, working: true)
    same = rig.ann.get("/session")
    expect next_of(same) == "20 at 60.00, due 100.00, same_load"
    expect number_of(same) == number_of(first)

    rig.squat(70, working: true)
    expect next_of(rig.ann.get("/session")) == "10 at 60.00, due 70.00, same_load"
    expect report(rig.ann, first, 20, 8).text_at("error") == "not_the_next_set"
  })
}
