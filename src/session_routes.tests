import server/scenarios { day, kill, wait }
import ./bodies {
  Exercise, Program, sets_of, split_squat, squat, squats, squats_from, unloaded_squat,
}
import ./gym { Bar }
import ./samples { gym_with, home, olympic, rig_with_twenties }
import ./scenes { Crew, add_program, next_of, number_of, own_set, report, with_server }
import ./state { Authored }

// The next set's exercise and load.
fn lift_of(reply: scenarios.Reply) -> Text {
  "{reply.text_at("next.exercise")} {reply.json_at("next.kg")}"
}

fn lift_and_reason(reply: scenarios.Reply) -> Text {
  "{lift_of(reply)} {reply.text_at("next.reason")}"
}

fn refusal(reply: scenarios.Reply) -> Text { "{reply.status()} {reply.text_at("error")}" }

test "each report is answered with the next load, the plate changes and the rest" with scenarios {
  with_server(() => {
    crew = Crew()
    var shown = crew.start()
    expect shown.status() == 201 and lift_of(shown) == "Squat 60.00"
    expect crew.start().status() == 409

    shown = report(crew.ann, shown, 5, 6)
    expect lift_of(shown) == "Squat 60.00" and shown.int_at("next.rest_seconds") == 120
    shown = report(crew.ann, shown, 5, 6)
    expect lift_of(shown) == "Squat 70.00" and shown.json_at("next.per_side") == "[20.00,5.00]"
    expect shown.json_at("next.changes") == `{"take_off":[],"put_on":[5.00]}`
    expect crew.ann.get("/session").body == shown.body

    shown = report(crew.ann, shown, 5, 9)
    expect lift_of(shown) == "Floor press 40.00"
    expect shown.json_at("next.changes") == `{"take_off":[5.00,20.00],"put_on":[10.00]}`
    for _ in 0..2 { shown = report(crew.ann, shown, 8, 8) }
    expect shown.text_at("status") == "finished" and shown.json_at("next") == "null"
    expect lift_of(crew.start()) == "Squat 70.00"
  })
}

test "a failed set and a long break both count in another coach's program" with scenarios {
  with_server(() => {
    var crew = Crew()
    expect lift_of(report(crew.ann, crew.start(), 3, 10)) == "Squat 50.00"
    expect crew.ann.delete("/session").status() == 204

    heavier = sets_of(Exercise { ..squat, name: "SQUAT", start_kg: 100 })
    crew.program = add_program(crew.kim, heavier)
    expect lift_of(crew.start()) == "SQUAT 50.00"

    wait(day * 14)
    expect crew.ann.get("/session").status() == 404
    back = crew.start()
    expect lift_of(back) == "SQUAT 40.00" and back.text_at("next.reason") == "long_break"
  })
}

test "programs share a load by the exercise's name, whatever their reps" with scenarios {
  with_server(() => {
    singles = sets_of(Exercise { ..squat, start_kg: 140, reps: 1 })
    fifteens = sets_of(Exercise { ..squat, start_kg: 40, reps: 15 })
    var crew = Crew(home, singles)
    expect report(crew.ann, crew.start(), 1, 8).status() == 200
    wait(day)
    crew.program = add_program(crew.kim, fifteens)
    expect next_of(crew.visit(home)) == "15 at 140.00, due 140.00, same_load"
  })
}

test "a load isn't shown once the keeper has taken its plates away" with scenarios {
  with_server(() => {
    crew = Crew()
    _ = crew.start()
    crew.restock(rig_with_twenties(1))
    stale = crew.ann.get("/session")
    expect stale.text_at("status") == "gym_changed" and stale.json_at("next") == "null"
    shown = crew.ann.patch("/session", `{}`)
    expect lift_of(shown) == "Squat 50.00"

    expect crew.kim.delete("/gyms/{crew.gym}").status() == 204
    last = report(crew.ann, shown, 5, 8)
    expect last.status() == 200 and last.text_at("plan.1.obstacle") == "no_bar"
    expect crew.ann.delete("/session").status() == 204
    expect crew.start().text_at("field") == "gym"
  })
}

test "a bar that's renamed is another bar, so its set gets a new number" with scenarios {
  with_server(() => {
    gym = gym_with([(10, 4), (2.5, 2)])
    crew = Crew(gym, squats_from(60))
    first = crew.start()
    crew.restock(Gym { ..gym, bars: [Bar { ..olympic, name: "Deck" }] })
    expect crew.ann.get("/session").text_at("status") == "gym_changed"

    again = crew.ann.patch("/session", `{}`)
    expect lift_of(again) == "Squat 60.00" and again.text_at("next.bar") == "Deck"
    expect number_of(again) > number_of(first)
    expect refusal(report(crew.ann, first, 5, 8)) == "409 not_the_next_set"
    expect crew.ann.get("/progress").int_at("exercises.size") == 0
  })
}

test "rough weather swaps an exercise until the sea is calm again" with scenarios {
  with_server(() => {
    crew = Crew()
    first = crew.start(`,"weather":"rough"`)
    expect lift_of(first) == "Wall sit 0.00" and first.json_at("next.bar") == "null"
    expect first.text_at("plan.0.obstacle") == "rough_weather"
    expect lift_of(report(crew.ann, first, 1, 5)) == "Wall sit 0.00"
    expect lift_of(crew.ann.patch("/session", `{}`)) == "Wall sit 0.00"

    calm = crew.ann.patch("/session", `{"weather":"calm"}`)
    expect lift_of(calm) == "Squat 60.00" and calm.int_at("plan.0.sets_left") == 2
    expect lift_of(crew.ann.patch("/session", `{"weather":"rough"}`)) == "Wall sit 0.00"
    expect report(crew.ann, calm, 5, 8).status() == 409
  })
}

test "a short session is trimmed, and again when the time changes" with scenarios {
  with_server(() => {
    crew = Crew()
    first = crew.start(`,"minutes":11`)
    expect first.int_at("plan.0.sets_left") == 3 and first.int_at("plan.1.sets_trimmed") == 1

    wait(4m)  // The first set took three minutes too long.
    late = report(crew.ann, first, 5, 8)
    expect late.int_at("plan.0.sets_left") == 1 and late.int_at("plan.1.sets_left") == 1

    expect crew.ann.patch("/session", `{"minutes":0}`).text_at("status") == "finished"
    free = crew.ann.patch("/session", `{"minutes":null}`)
    expect free.int_at("plan.0.sets_left") == 2 and free.int_at("plan.1.sets_left") == 2
  })
}

test "a working set of the lifter's own brings back an exercise that a break put below the bar"
    with scenarios {
  with_server(() => {
    crew = Crew()
    empty_bar = own_set(crew.gym, "squat", 20, failed: false, working: true)
    expect crew.ann.post("/sets", empty_bar).status() == 201
    wait(day * 14)
    expect crew.start().text_at("plan.0.obstacle") == "bar_too_heavy"
    expect crew.ann.post("/sets", empty_bar).status() == 201
    expect lift_of(crew.ann.get("/session")) == "Squat 20.00"
    expect crew.ann.get("/progress").int_at("exercises.0.sets") == 2
  })
}

test "a failed set of the lifter's own caps their session" with scenarios {
  with_server(() => {
    crew = Crew()
    _ = crew.start()
    _ = crew.ann.post("/sets", own_set(crew.gym, "Squat", 50, failed: true))
    expect lift_of(crew.ann.get("/session")) == "Squat 40.00"
    _ = crew.ann.post("/sets", own_set(crew.gym, "Squat", 70, failed: false, working: true))
    expect lift_of(crew.ann.get("/session")) == "Squat 50.00"
  })
}

test "a failed set only adds to the rest if it was prescribed" with scenarios {
  with_server(() => {
    crew = Crew(home, squats_from(100))
    _ = crew.start()
    crew.squat(100, failed: true, reps: 2)
    lowered = crew.ann.get("/session")
    expect next_of(lowered) == "5 at 90.00, due 90.00, back_off"
    expect lowered.int_at("next.rest_seconds") == 0

    again = report(crew.ann, lowered, 2, 8)
    expect next_of(again) == "5 at 80.00, due 81.00, back_off"
    expect again.int_at("next.rest_seconds") == 180
  })
}

test "a set's reason doesn't promise a load that isn't due" with scenarios {
  with_server(() => {
    crew = Crew()
    _ = crew.start()
    _ = crew.ann.post("/sets", own_set(crew.gym, "Squat", 50, failed: true))
    _ = crew.ann.post("/sets", own_set(crew.gym, "Squat", 70, failed: false, working: true))
    capped = crew.ann.get("/session")
    expect lift_of(capped) == "Squat 50.00" and capped.text_at("next.reason") == "back_off"
    again = report(crew.ann, capped, 5, 5)
    expect lift_of(again) == "Squat 50.00" and again.text_at("next.reason") == "same_load"

    unloaded = report(crew.ann, crew.ann.patch("/session", `{"weather":"rough"}`), 1, 5)
    expect lift_of(unloaded) == "Wall sit 0.00" and unloaded.text_at("next.reason") == "same_load"
  })
}

test "failing at a load of the lifter's own choosing doesn't raise their next" with scenarios {
  with_server(() => {
    crew = Crew()
    too_heavy = own_set(crew.gym, "Squat", 130, failed: true)
    _ = crew.ann.post("/sets", too_heavy)
    first = crew.start()
    expect lift_of(first) == "Squat 60.00"  // That's the coach's starting load.

    _ = report(crew.ann, first, 5, 8)
    _ = crew.ann.post("/sets", too_heavy)
    second = crew.ann.get("/session")
    expect lift_of(second) == "Squat 60.00"

    expect lift_of(report(crew.ann, second, 3, 10)) == "Squat 50.00"
    _ = crew.ann.delete("/session")
    _ = crew.ann.post("/sets", too_heavy)
    expect lift_of(crew.start()) == "Squat 50.00"
  })
}

test "failing at the old load after a long break doesn't undo the lower restart" with scenarios {
  with_server(() => {
    crew = Crew()
    _ = crew.ann.post("/sets", own_set(crew.gym, "Squat", 100, failed: false, working: true))
    wait(day * 14)
    _ = crew.ann.post("/sets", own_set(crew.gym, "Squat", 100, failed: true))
    back = crew.start()
    expect lift_of(back) == "Squat 80.00" and back.text_at("next.reason") == "long_break"
  })
}

test "a heavy single and a warm-up are only for the record, and a working set isn't"
    with scenarios {
  with_server(() => {
    crew = Crew(home, squats)
    second = report(crew.ann, crew.start(), 5, 8)
    for (reps, kg) in [(1, 140), (10, 20)] {
      crew.squat(values.Weight(kg), reps: reps)
      shown = crew.ann.get("/session")
      expect lift_and_reason(shown) == "Squat 60.00 same_load"
      expect number_of(shown) == number_of(second)
    }

    totals = crew.ann.get("/progress")
    expect totals.int_at("exercises.0.sets") == 3
    expect totals.json_at("exercises.0.best.kg") == "140.00"

    crew.squat(100, working: true)
    heavier = crew.ann.get("/session")
    expect lift_of(heavier) == "Squat 100.00"
    expect number_of(heavier) > number_of(second)
  })
}

test "a set for the record clears no failure, and doesn't put off a long break" with scenarios {
  with_server(() => {
    crew = Crew(home, squats)
    _ = report(crew.ann, crew.start(), 3, 10)
    crew.end()
    wait(day * 13)
    crew.squat(80)
    expect lift_and_reason(crew.start()) == "Squat 52.50 back_off"
    crew.end()
    wait(day)
    expect lift_and_reason(crew.start()) == "Squat 47.50 long_break"
  })
}

test "a set for the record leaves the next set as it is, though planning again wouldn't"
    with scenarios {
  with_server(() => {
    crew = Crew(home, squats)
    _ = report(crew.ann, crew.start(), 5, 8)
    crew.end()
    wait(day * 14 - 1h)
    first = crew.start(`,"minutes":30`)
    wait(2h)
    crew.squat(20)
    expect lift_of(first) == "Squat 60.00" and crew.ann.get("/session").body == first.body
    expect not crew.ann.get("/sets?exercise=squat").contains("record")
  })
}

test "a set is still taken after the minutes change, and its repeat is told apart" with scenarios {
  with_server(() => {
    crew = Crew(home, squats)
    first = crew.start()
    expect number_of(crew.ann.patch("/session", `{"minutes":30}`)) == number_of(first)
    second = report(crew.ann, first, 3, 10)
    expect lift_of(second) == "Squat 52.50" and number_of(second) > number_of(first)
    expect report(crew.ann, second, 5, 8).status() == 200
    expect refusal(report(crew.ann, first, 3, 10)) == "409 already_reported"

    kill()
    scenarios.start([])
    expect refusal(report(crew.ann, first, 3, 10)) == "409 already_reported"
    expect crew.ann.get("/sets?exercise=squat").int_at("sets.size") == 2
  })
}

test "a set that's swapped out and back has a new number, and the old one wasn't reported"
    with scenarios {
  with_server(() => {
    crew = Crew(home, squats)
    first = crew.start()
    rough = crew.ann.patch("/session", `{"weather":"rough"}`)
    expect lift_of(rough) == "Split squat 0.00" and number_of(rough) > number_of(first)
    calm = crew.ann.patch("/session", `{"weather":"calm"}`)
    expect lift_of(calm) == "Squat 60.00" and number_of(calm) > number_of(rough)
    expect refusal(report(crew.ann, first, 5, 8)) == "409 not_the_next_set"
    expect crew.ann.get("/progress").int_at("exercises.size") == 0
  })
}

test "a repeat is known as one when no sets are left, but not in the next session" with scenarios {
  with_server(() => {
    crew = Crew(home, sets_of(squat, 1))
    only = crew.start()
    expect report(crew.ann, only, 5, 8).text_at("status") == "finished"
    expect refusal(report(crew.ann, only, 5, 8)) == "409 already_reported"
    expect number_of(crew.start()) > number_of(only)
    expect refusal(report(crew.ann, only, 5, 8)) == "409 not_the_next_set"
  })
}

// Ann does one set at the program's starting load, and comes back to `gym` three weeks later.
fn back_after_a_break(program: Program, gym: Gym = home) -> scenarios.Reply {
  crew = Crew(home, program)
  _ = report(crew.ann, crew.start(), 5, 8)
  crew.restock(gym)
  wait(day * 21)
  crew.start()
}

const for_a_novice = sets_of(Exercise { ..squat, start_kg: 22.5 }, 5, split_squat)

test "a coach can have a long break stop at the empty bar" with scenarios {
  with_server(() => {
    back = back_after_a_break(for_a_novice.stopping_at_empty_bar())
    expect lift_and_reason(back) == "Squat 20.00 long_break"
    expect back.json_at("next.per_side") == "[]"
  })
}

test "the empty bar isn't given unless the coach says so, or if it's over the last set"
    with scenarios {
  (program, gym) = each(
    (for_a_novice, home),
    (for_a_novice.stopping_at_empty_bar(), Gym { ..home, bars: [Bar { ..olympic, kg: 25 }] }),
  )

  with_server(() => {
    back = back_after_a_break(program, gym)
    expect lift_of(back) == "Split squat 0.00"
    expect back.text_at("plan.0.obstacle") == "bar_too_heavy"
  })
}

test "stopping at the empty bar changes nothing where the percentage can be met" with scenarios {
  program = each(squats, squats.stopping_at_empty_bar())
  with_server(() => {
    expect lift_and_reason(back_after_a_break(program)) == "Squat 47.50 long_break"
  })
}

// Ann has a session of one body-weight Squat, which is completed at 5 repetitions.
fn Crew.squat_unloaded(self, reps: Int) {
  at_sea = Crew { ..self, program: add_program(@cal, sets_of(unloaded_squat)) }
  set = at_sea.start()
  expect lift_of(set) == "Squat 0.00" and report(@ann, set, reps, 8).status() == 200
  @end()
}

test "a body-weight set doesn't count toward the bar's load" with scenarios {
  with_server(() => {
    crew = Crew(home, squats)
    crew.squat_unloaded(5)
    first = crew.start()
    expect lift_and_reason(first) == "Squat 60.00 first_time"
    _ = report(crew.ann, first, 5, 6)
    crew.end()
    crew.squat_unloaded(5)
    expect lift_and_reason(crew.start()) == "Squat 62.50 step_up"
  })
}

test "a failed body-weight set rules out the bar until a set is completed" with scenarios {
  with_server(() => {
    crew = Crew(home, squats)
    _ = report(crew.ann, crew.start(), 5, 8)
    crew.end()
    crew.squat_unloaded(3)
    expect crew.start().text_at("plan.0.obstacle") == "bar_too_heavy"
    crew.end()
    crew.squat_unloaded(5)
    expect lift_and_reason(crew.start()) == "Squat 60.00 same_load"
  })
}

test "a failed set at 0 kg rules out the bar all session, and one for the record doesn't end that"
    with scenarios {
  with_server(() => {
    crew = Crew(home, squats.stopping_at_empty_bar())
    crew.squat(0, failed: true)
    crew.squat(60)
    expect crew.start().text_at("plan.0.obstacle") == "bar_too_heavy"
    crew.squat(50, working: true)
    expect lift_of(crew.ann.get("/session")) == "Squat 50.00"

    crew.squat(0, failed: true)
    crew.squat(0, working: true)
    expect crew.ann.get("/session").text_at("plan.0.obstacle") == "bar_too_heavy"
    crew.end()
    expect lift_and_reason(crew.start()) == "Squat 50.00 same_load"
  })
}

test "a body-weight set doesn't put off the bar's long break" with scenarios {
  with_server(() => {
    crew = Crew(home, squats)
    _ = report(crew.ann, crew.start(), 5, 8)
    crew.end()
    wait(day * 13)
    crew.squat_unloaded(5)
    wait(day)
    expect lift_and_reason(crew.start()) == "Squat 47.50 long_break"
  })
}

fn add_own(edit state: State, member: Str, exercise: Name, id: Int, working: Bool) {
  own = OwnSet { exercise, gym: "rig", kg: 20, reps: 5, effort: 8, failed: false, working }
  _ = own_set_in(edit state, saved_state.fake_tx(member, Moment.epoch()), "{id}", own)
}

test "a lifter has at most 1,000 exercises, counting those that are only for the record" {
  var state = State {}
  state.gyms.put("rig", Authored { author: "kim", content: gym_with([]) })
  for member in ["al", "bo"] { add_own(edit state, member, "Curl", 0, true) }
  for i in 0..10 { add_own(edit state, "ann", "1", 1_000 + i, false) }
  for i in 0..1_000 { add_own(edit state, "ann", "{i}", i, working: i % 10 == 0) }
  for id, working in [false, true] {
    expect add_own(edit state, "ann", "one more", 2_000, working) fails error.Error {
      status: 409,
      ..,
    }

    add_own(edit state, "ann", "999", 2_000 + id, working)
  }
}
