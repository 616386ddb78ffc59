// Scenes in which a write is sent again under its Idempotency-Key.
import json
import tasks
import server/scenarios { Reply, TestClient, day, kill, power_loss, wait }
import ./bodies { squats, squats_from }
import ./samples { home }
import ./scenes { Crew, log_in, next_of, own_set, report, session_body, sign_up, with_server }

fn keyed(member: TestClient, key: Str) -> TestClient { member.with_header("Idempotency-Key", key) }

test "a set that's sent again weeks later is logged once, and undoes no back-off" with scenarios {
  with_server(() => {
    crew = Crew(home, squats)
    working = own_set(crew.gym, "Squat", 100, failed: false, working: true)
    first = keyed(crew.ann, "k").post("/sets", working)
    _ = report(crew.ann, report(crew.ann, crew.start(), 2, 10), 2, 10)

    wait(25h)
    again = keyed(crew.ann, "k").post("/sets", working)
    expect again.status() == 201 and again.body == first.body
    expect crew.ann.get("/progress").int_at("exercises.0.sets") == 3
    expect next_of(crew.start()) == "5 at 80.00, due 81.00, back_off"

    wait(day * 58)
    kill()
    scenarios.start([])
    ann = log_in("ann")
    late = keyed(ann, "k").post("/sets", working)
    expect late.status() == 201 and late.body == first.body
    expect ann.get("/progress").int_at("exercises.0.sets") == 3
  })
}

test "a key is forgotten after 60 days, and then its set is logged again" with scenarios {
  with_server(() => {
    crew = Crew(home, squats_from(60))
    working = own_set(crew.gym, "Squat", 100, failed: false, working: true)
    for (days_later, logged) in [(0, 1), (59, 1), (2, 2)] {
      wait(day * days_later)
      ann = log_in("ann")
      expect keyed(ann, "k").post("/sets", working).status() == 201
      expect ann.get("/progress").int_at("exercises.0.sets") == logged
    }
  })
}

test "a key can't be used for a different set" with scenarios {
  with_server(() => {
    crew = Crew(home, squats_from(60))
    ann = keyed(crew.ann, "k")
    first = ann.post("/sets", own_set(crew.gym, "Squat", 100, failed: false, working: true))
    second = ann.post("/sets", own_set(crew.gym, "Squat", 90, failed: false, working: true))
    expect first.status() == 201
    expect second.status() == 409 and second.text_at("error") == "key_reused"
    expect crew.ann.get("/progress").int_at("exercises.0.sets") == 1
    expect next_of(crew.start()) == "5 at 100.00, due 100.00, same_load"
  })
}

data Sent { method: Text, route: Text, path: Text, body: Text, reply: Reply }

// A lifter's app, which keeps each write that it has sent. A write's key is its place in that list.
data App { sent: List<Sent> = [] }

fn App.send(edit self, member: TestClient, route: Str, body: Str = "", id: Str = "") -> Reply {
  [method, pattern] = route.words().list() else panic("a route is a method and a path")
  path = pattern.replace(":id", id)
  reply = keyed(member, "{@sent.size}").call(method, path, body)
  expect reply.status() < 300
  @sent.push(Sent { method, route, path, body, reply })
  reply
}

fn App.send_every_write(edit self, member: TestClient) {
  gym = @send(member, "POST /gyms", json.encode(home)).text_at("id")
  program = @send(member, "POST /programs", json.encode(squats)).text_at("id")
  _ = @send(member, "PUT /gyms/:id", json.encode(home), gym)
  _ = @send(member, "PUT /programs/:id", json.encode(squats), program)
  number = @send(member, "POST /session", session_body(program, gym)).int_at("next.number")
  _ = @send(member, "POST /session/sets", "\{\"number\":{number},\"reps\":5,\"effort\":8}")
  _ = @send(member, "PATCH /session", `{"weather":"rough"}`)
  _ = @send(member, "POST /sets", own_set(gym, "Squat", 100, failed: false, working: true))
  _ = @send(member, "DELETE /session")
  _ = @send(member, "DELETE /gyms/:id", id: gym)
  _ = @send(member, "DELETE /programs/:id", id: program)
  _ = @send(member, "POST /logout")
}

fn training_rows() -> List<scenarios.StoredRow> {
  ["gyms", "programs", "lifters", "sets"].flat_map(table => scenarios.stored_rows(table))
}

// A key belongs to a member, so it can't outlast their account, or come before their login.
const without_a_member = ["POST /join", "POST /login", "DELETE /me"]

test "for 60 days, a repeat of any write gets its first reply and changes nothing" with scenarios {
  with_server(() => {
    var app = App {}
    app.send_every_write(sign_up("ann"))

    // A new route fails this until it's sent above.
    for (method, pattern) in scenarios.served_routes() {
      route = "{method} {pattern}"
      expect method == "GET"
        or without_a_member.has(route)
        or app.sent.any(write => write.route == route)
    }

    rows = training_rows()
    for time in [1m, 25h, day * 30, day * 29 - 1h - 2m] {
      wait(time)
      power_loss()
      scenarios.start([])
      ann = log_in("ann")
      for key, write in app.sent {
        again = keyed(ann, "{key}").call(write.method, write.path, write.body)
        expect (again.status(), again.body) == (write.reply.status(), write.reply.body)
        expect training_rows() == rows and ann.get("/gyms").status() == 200
      }
    }
  })
}

test "logging out ends just that login, with a new key or none" with scenarios {
  has_key = each(false, true)
  with_server(() => {
    (phone, watch) = (sign_up("ann"), log_in("ann"))
    expect (if has_key { keyed(watch, "k") } else { watch }).post("/logout", "").status() == 204
    expect watch.get("/gyms").status() == 401 and phone.get("/gyms").status() == 200
  })
}

test "when two devices send a set under one key at once, it's logged once" with scenarios {
  with_server(() => {
    crew = Crew(home, squats)
    devices = [keyed(crew.ann, "k"), keyed(log_in("ann"), "k")]
    working = own_set(crew.gym, "Squat", 100, failed: false, working: true)
    replies = simulate(only: [], () => tasks.map_index(2, i => devices[i].post("/sets", working)))
    expect replies.all(reply => reply.status() == 201 and reply.body == replies[0].body)
    expect crew.ann.get("/progress").int_at("exercises.0.sets") == 1
  })
}
