// Tests that cover every route, on a simulated network, disk and clock.
import json
import tasks
import server/access_test { Customer }
import server/request_search
import server/scenarios { day, power_loss, start, wait }
import server/two_worlds
import ./bodies { Block, Exercise, Program, Workout, hitch }
import ./gym { Gym }
import ./samples { rig, rig_with_twenties }
import ./scenes { Crew, add_gym, log_in, session_body, sign_up, with_server }

// A program with every optional field. The tests make up bodies from it, with one value for each
// field's name, so it has to be called what its exercise is, or no block would find that.
fn every_field(name: Str = "Squat") -> Text {
  exercise = Exercise {
    name,
    bar: "barbell",
    start_kg: 60,
    reps: 5,
    max_reps: 20,
    effort: 7,
    step_kg: 5,
    max_jump_kg: 20,
    round_to_nearest: true,
    back_off_percent: 15,
    set_seconds: 45,
    rest_seconds: 90,
    safe_in_rough_weather: true,
    substitutes: [name],
  }

  workout = Workout { name: "A", blocks: [Block { exercise: name, sets: 3, min_sets: 2 }] }
  json.encode(Program { name, exercises: [exercise], workouts: [workout] }.stopping_at_empty_bar())
}

fn set_up_customer(name: Str) -> Customer {
  (member, spare) = (sign_up(name), log_in(name))
  gym = json.encode(Gym { ..rig, name: "{name} gym" })
  program = json.encode(Program { ..hitch, name: "{name} program" })
  gym_id = member.post("/gyms", gym).text_at("id")
  program_id = member.post("/programs", program).text_at("id")
  expect member.put("/gyms/{gym_id}", gym).status() == 200
  expect member.put("/programs/{program_id}", program).status() == 200
  first = member.post("/session", session_body(program_id, gym_id))
  expect scenes.report(member, first, 5, 6).status() == 200
  expect member.get("/sets?exercise=squat").int_at("sets.size") == 1
  for working in [false, true] {
    expect member.post("/sets", scenes.own_set(gym_id, "Curl", 20, false, working)).status() == 201
  }

  full = every_field("{name} lift")
  full_id = member.post("/programs", full).text_at("id")
  expect member.put("/programs/{full_id}", full).status() == 200
  Customer { people: [member], leavers: [(spare, spare.new_request("POST", "/logout", ""))] }
}

test "each route keeps members apart" with scenarios {
  set_time_limit(5m)
  access_test.run(with_server, set_up_customer, [
    :shared_input("GET /gyms/:id", "id"),
    :shared_input("GET /programs/:id", "id"),
    :shared_input("POST /session", "gym"),
    :shared_input("POST /session", "program"),
    :shared_input("POST /sets", "gym"),
  ])
}

// The test above adds one optional field at a time, so it notes that it can't send `bar` or
// `start_kg`, which are refused unless they come together.
test "an exercise's bar and starting load are kept apart too" with scenarios {
  with_server(() => {
    crew = Crew()
    before = crew.cal.get("/programs/{crew.program}").body
    for (outsider, status) in [(crew.kim, 403), (crew.ann, 403), (scenarios.anonymous(), 401)] {
      expect outsider.put("/programs/{crew.program}", every_field()).status() == status
    }

    var heavier = copy hitch
    heavier.exercises[0].start_kg = 100
    expect crew.kim.post("/programs", json.encode(heavier)).status() == 201
    expect crew.cal.get("/programs/{crew.program}").body == before
    expect crew.start().json_at("next.kg") == "60.00"
  })
}

// This fails if a generated request breaks a rule in state.stet, causes a panic or gets a 500.
test "no sequence of requests breaks a rule" (seed: request_search.Seed) with scenarios {
  set_time_limit(120s)
  request_search.run(with_server, seed, set_up_customer)
}

test "an old login needs the password to delete the account" with scenarios {
  with_server(() => {
    ann = sign_up("ann")
    wait(day)
    expect ann.delete("/me").status() == 403
    expect ann.call("DELETE", "/me", `{"password":"ann password"}`).status() == 204
  })
}

test "nobody else can tell that Ann has trained, not even her coach or her keeper" with scenarios {
  set_time_limit(5m)
  two_worlds.run(with_server, worlds => {
    crew = Crew()
    _ = worlds.secretly(
      owner: crew.ann,
      outsiders: [crew.cal, crew.kim, scenarios.anonymous()],
      () => {
        for working in [false, true] {
          _ = crew.ann.post("/sets", scenes.own_set(crew.gym, "Curl", 20, false, working))
        }

        scenes.report(crew.ann, crew.start(), 3, 10)
      },
    )

    // A program's names have to agree, so the test can't make up this request itself.
    for (outsider, status) in [(crew.cal, 200), (crew.kim, 403), (scenarios.anonymous(), 401)] {
      expect outsider.put("/programs/{crew.program}", every_field()).status() == status
    }

    worlds.also_get(["/sets?exercise=squat"])
  })
}

test "when a phone and a watch report the same set at once, it counts once" with scenarios {
  with_server(() => {
    crew = Crew()
    shown = crew.start()
    replies =
      simulate(only: [], () => tasks.map_index(2, _ => scenes.report(crew.ann, shown, 5, 8)))
    expect replies.map(reply => reply.status()).sorted() == [200, 409]
    expect replies.any(reply => reply.contains("already_reported"))
    expect crew.ann.get("/sets?exercise=squat").int_at("sets.size") == 1
  })
}

test "a report that crosses a change of minutes is taken" with scenarios {
  with_server(() => {
    crew = Crew()
    shown = crew.start()
    statuses = simulate(only: [], () => tasks.map_index(2, i => {
      reply = if i == 0 {
        crew.ann.patch("/session", `{"minutes":30}`)
      } else {
        scenes.report(crew.ann, shown, 5, 8)
      }

      reply.status()
    }))

    expect statuses == [200, 200]
    expect crew.ann.get("/sets?exercise=squat").int_at("sets.size") == 1
  })
}

test "when the keeper removes plates during a report, the old load isn't shown afterward"
    with scenarios {
  with_server(() => {
    crew = Crew()
    shown = crew.start()
    fewer = json.encode(rig_with_twenties(0))
    statuses = simulate(only: [], () => tasks.map_index(2, i => {
      reply = if i == 0 {
        scenes.report(crew.ann, shown, 5, 8)
      } else {
        crew.kim.put("/gyms/{crew.gym}", fewer)
      }

      reply.status()
    }))

    expect statuses == [200, 200]
    after = crew.ann.get("/session")
    expect after.text_at("status") == "gym_changed" or after.json_at("next.kg") == "50.00"
  })
}

// This runs many times, each with a crash, a power loss or a disk fault at a different point.
test "whatever fails, a failed set that's sent again is recorded once, and lowers the next"
    with scenarios {
  set_time_limit(5m)
  with_server(() => {
    crew = Crew()
    shown = crew.start()
    first = simulate(() => scenes.report(crew.ann, shown, 3, 10))
    was_saved = crew.ann.get("/sets?exercise=squat").int_at("sets.size") == 1
    if first.end is :status(200) { expect was_saved }
    again = scenes.report(crew.ann, shown, 3, 10)
    expect again.status() == if was_saved { 409 } else { 200 }
    expect again.contains("already_reported") == was_saved

    power_loss()
    start([])
    expect crew.ann.get("/sets?exercise=squat").int_at("sets.size") == 1
    expect crew.ann.get("/session").json_at("next.kg") == "50.00"
  })
}

test "a keeper who leaves takes their gym along, and lifters keep their progress" with scenarios {
  with_server(() => {
    crew = Crew()
    _ = scenes.report(crew.ann, crew.start(), 5, 8)
    expect crew.kim.delete("/me").status() == 204
    expect scenarios.becomes_true(10m, () => crew.ann.get("/gyms/{crew.gym}").status() == 404)
    expect crew.ann.get("/session").text_at("status") == "gym_changed"
    expect crew.ann.get("/progress").int_at("exercises.0.sets") == 1
  })
}

// Her gym goes in the same change as her log, so it would stay if the rules kept the log.
test "a lifter who has logged sets can still leave" with scenarios {
  with_server(() => {
    var crew = Crew()
    crew.gym = add_gym(crew.ann, rig)
    _ = scenes.report(crew.ann, crew.start(), 5, 8)
    expect crew.ann.delete("/me").status() == 204
    expect scenarios.becomes_true(10m, () => crew.kim.get("/gyms/{crew.gym}").status() == 404)
  })
}
