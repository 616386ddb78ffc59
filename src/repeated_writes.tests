// Scenes in which a write is sent again under its Idempotency-Key.
import server/scenarios { TestClient, day, kill, wait }
import ./scenes { crew, home_gym, log_in, next_of, own_set, report, squats, with_server }

fn keyed(member: TestClient, key: Str) -> TestClient { member.with_header("Idempotency-Key", key) }

test "a set that's sent again weeks later is logged once, and undoes no back-off" with scenarios {
  with_server(() => {
    home = crew(home_gym, squats)
    working = own_set(home.gym, "Squat", 100, failed: false, working: true)
    first = keyed(home.ann, "k").post("/sets", working)
    _ = report(home.ann, report(home.ann, home.start(), 2, 10), 2, 10)

    wait(25h)
    again = keyed(home.ann, "k").post("/sets", working)
    expect again.status() == 201 and again.body == first.body
    expect home.ann.get("/progress").int_at("exercises.0.sets") == 3
    expect next_of(home.start()) == "5 at 80.00, due 81.00, back_off"

    wait(day * 58)
    kill()
    scenarios.start([])
    ann = log_in("ann")
    late = keyed(ann, "k").post("/sets", working)
    expect late.status() == 201 and late.body == first.body
    expect ann.get("/progress").int_at("exercises.0.sets") == 3
  })
}
