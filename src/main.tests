// Tests that cover every route, on a simulated network, disk and clock.
import server/access_test { Customer }
import server/request_search
import server/scenarios { day, wait }
import ./scenes { hitch, log_in, rig_gym, sign_up, with_server }

fn set_up_customer(name: Str) -> Customer {
  (member, spare) = (sign_up(name), log_in(name))
  (gym, program) = (rig_gym.replace("Rig", "{name} gym"), hitch.replace("Hitch", "{name} program"))
  gym_id = member.post("/gyms", gym).text_at("id")
  program_id = member.post("/programs", program).text_at("id")
  expect member.put("/gyms/{gym_id}", gym).status() == 200
  expect member.put("/programs/{program_id}", program).status() == 200
  first = member.post(
    "/session",
    `{"program":"P","gym":"G","workout":"A"}`.replace("P", program_id).replace("G", gym_id),
  )
  expect scenes.report(member, first, 5, 6).status() == 200
  expect member.get("/sets?exercise=squat").int_at("sets.size") == 1
  expect member.post("/sets", scenes.own_set(gym_id, "Curl", 20, failed: false)).status() == 201
  Customer { people: [member], leavers: [(spare, spare.new_request("POST", "/logout", ""))] }
}

test "each route keeps members apart" with scenarios {
  set_time_limit(5m)
  access_test.run(with_server, set_up_customer, [
    :shared_input("GET /gyms/:id", "id"),
    :shared_input("GET /programs/:id", "id"),
    :shared_input("POST /session", "gym"),
    :shared_input("POST /session", "program"),
    :shared_input("POST /sets", "gym"),
  ])
}

// This fails if a generated request breaks a rule in state.stet, causes a panic or gets a 500.
test "no sequence of requests breaks a rule" (seed: request_search.Seed) with scenarios {
  request_search.run(with_server, seed, set_up_customer)
}

test "an old login needs the password to delete the account" with scenarios {
  with_server(() => {
    ann = sign_up("ann")
    wait(day)
    expect ann.delete("/me").status() == 403
    expect ann.call("DELETE", "/me", `{"password":"ann password"}`).status() == 204
  })
}
