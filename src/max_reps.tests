// Scenes in which a lifter is asked for more repetitions than the coach's `reps`.
import server/scenarios { Reply, day, kill, wait }
import ./bodies { Exercise, sets_of, squats_from, unloaded_squat }
import ./samples { coarse, gym_with, home, middle, small }
import ./scenes { Crew, add_program, log_in, next_of, number_of, opening, report, with_server }

test "a light set that's failed is an ordinary failure, at the load on the bar" with scenarios {
  with_server(() => {
    crew = opening(squats_from(140, max_reps: 20))
    wait(day)
    light = crew.visit(small)
    expect next_of(light) == "20 at 60.00, due 140.00, same_load" and light.int_at("next.reps") == 5
    expect next_of(report(crew.ann, light, 4, 8)) == "7 at 50.00, due 54.00, back_off"
    expect next_of(crew.visit(home)) == "6 at 52.50, due 54.00, back_off"
  })
}

test "a set keeps its number for a new due_kg, but not for a new target" with scenarios {
  with_server(() => {
    crew = opening(squats_from(140, max_reps: 20))
    first = crew.visit(small)
    crew.squat(100, working: true)
    same = crew.ann.get("/session")
    expect next_of(same) == "20 at 60.00, due 100.00, same_load"
    expect number_of(same) == number_of(first)

    crew.squat(70, working: true)
    expect next_of(crew.ann.get("/session")) == "10 at 60.00, due 70.00, same_load"
    expect report(crew.ann, first, 20, 8).text_at("error") == "not_the_next_set"
  })
}

test "a light set costs nothing at home, and doesn't put off the heavy sets' break" with scenarios {
  with_server(() => {
    crew = opening(squats_from(140, max_reps: 20))
    wait(day * 7)
    light = crew.visit(small)
    expect next_of(light) == "20 at 60.00, due 140.00, same_load"
    _ = report(crew.ann, light, 25, 8)
    logged = crew.ann.get("/sets?exercise=squat")
    expect logged.int_at("sets.0.reps") == 25 and logged.json_at("sets.0.kg") == "60.00"
    expect crew.ann.get("/progress").json_at("exercises.0.volume_kg") == "2200.00"

    wait(day)
    expect next_of(crew.visit(home)) == "5 at 140.00, due 140.00, same_load"
    kill()
    scenarios.start([])
    expect next_of(crew.visit(home)) == "5 at 140.00, due 140.00, same_load"
    wait(day * 6)
    expect next_of(crew.visit(home)) == "5 at 110.00, due 112.00, long_break"
  })
}

test "without max_reps, a set in a small gym is an ordinary one" with scenarios {
  with_server(() => {
    crew = opening(squats_from(140))
    wait(day * 7)
    set = crew.visit(small)
    expect next_of(set) == "5 at 60.00, due 140.00, same_load"
    _ = report(crew.ann, set, 25, 8)
    wait(day)
    expect next_of(crew.visit(home)) == "5 at 60.00, due 60.00, same_load"
  })
}

// A week after opening at 100 kg, Ann reports this for 13 at 80 kg. Returns the reply too.
fn after_a_light_set(reps: Int, effort: Int) -> (Crew, Reply) {
  crew = opening(squats_from(100, max_reps: 20))
  wait(day * 7)
  light = crew.visit(middle)
  expect next_of(light) == "13 at 80.00, due 100.00, same_load"
  (crew, report(crew.ann, light, reps, effort))
}

test "a light set's worth holds off a break, and stops at its target" with scenarios {
  reps = each(13, 20)
  with_server(() => {
    (crew, _) = after_a_light_set(reps, 8)
    wait(day * 7)
    expect next_of(crew.visit(home)) == "5 at 97.50, due 98.29, same_load"
    wait(day * 7)
    expect next_of(crew.visit(home)) == "5 at 80.00, due 80.00, long_break"
  })
}

test "an easy light set earns a step, in every program" with scenarios {
  with_server(() => {
    (crew, next) = after_a_light_set(13, 6)
    expect next_of(next) == "14 at 80.00, due 102.50, step_up"
    wait(day)
    expect next_of(crew.visit(home)) == "5 at 102.50, due 102.50, step_up"

    program = add_program(crew.kim, squats_from(140))
    expect next_of(Crew { ..crew, program }.visit(home)) == "5 at 102.50, due 102.50, step_up"
  })
}

test "a light set that's short of its target is worth less, but isn't failed" with scenarios {
  with_server(() => {
    (crew, next) = after_a_light_set(9, 6)
    expect next_of(next) == "13 at 80.00, due 100.00, same_load"
    expect crew.ann.get("/sets?exercise=squat").json_at("sets.0.failed") == "false"
    wait(day * 7)
    expect next_of(crew.visit(home)) == "5 at 87.50, due 89.15, same_load"
  })
}

test "repetitions carry a lifter from one coarse load to the next" with scenarios {
  with_server(() => {
    crew = Crew(coarse, squats_from(100, max_reps: 20))
    var shown = report(crew.ann, crew.start(), 4, 8)
    for expected in [
      "9 at 80.00, due 90.00, back_off",
      "10 at 80.00, due 92.50, step_up",
      "11 at 80.00, due 95.00, step_up",
      "12 at 80.00, due 97.50, step_up",
      "5 at 100.00, due 100.00, step_up",
      "5 at 100.00, due 100.00, same_load",  // That load was failed in this session.
    ] {
      expect next_of(shown) == expected
      shown = report(crew.ann, shown, shown.int_at("next.target_reps"), 6)
    }
  })
}

test "a lifter's own sets act on both histories" with scenarios {
  with_server(() => {
    crew = opening(squats_from(140, max_reps: 20))
    wait(day)
    second = report(crew.ann, crew.visit(small), 20, 8)
    crew.squat(150, failed: true)
    lowered = crew.ann.get("/session")
    expect next_of(lowered) == "20 at 60.00, due 135.00, back_off"
    expect number_of(lowered) == number_of(second)

    crew.squat(70, working: true)
    working = crew.ann.get("/session")
    expect next_of(working) == "10 at 60.00, due 70.00, same_load"
    expect number_of(working) > number_of(second)
  })
}

test "a hard light set doesn't cost a lifter the load that they were climbing back to"
    with scenarios {
  with_server(() => {
    crew = opening(squats_from(140))
    _ = report(crew.ann, crew.visit(small), 5, 6)
    crew.rewrite(squats_from(140, max_reps: 20))
    light = crew.visit(gym_with([(15, 2)]))
    expect next_of(light) == "19 at 50.00, due 70.00, step_up"
    _ = report(crew.ann, light, 19, 8)

    // Both histories are due 70 kg, so the reason is the first's.
    tied = crew.visit(home)
    expect next_of(tied) == "5 at 70.00, due 70.00, same_load"
    expect next_of(report(crew.ann, tied, 5, 6)) == "5 at 80.00, due 80.00, step_up"
  })
}

test "a lifter who has only done light sets is due the starting load until a long break"
    with scenarios {
  with_server(() => {
    crew = Crew(coarse, squats_from(90, max_reps: 20))
    _ = report(crew.ann, crew.start(), 9, 8)
    wait(day * 13)
    expect next_of(crew.visit(coarse)) == "9 at 80.00, due 90.00, first_time"
  })
}

test "a lifter who has only done light sets restarts lower, and climbs from there" with scenarios {
  with_server(() => {
    crew = Crew(coarse, squats_from(90, max_reps: 20))
    _ = report(crew.ann, crew.start(), 9, 8)
    wait(day * 21)
    back = crew.visit(coarse)
    expect next_of(back) == "12 at 60.00, due 72.00, long_break"
    second = report(crew.ann, back, 12, 8)
    expect next_of(second) == "12 at 60.00, due 72.00, same_load"
    expect next_of(report(crew.ann, second, 12, 6)) == "13 at 60.00, due 74.50, step_up"
  })
}

test "the starting load's break counts from the first light set, and a failure doesn't end it"
    with scenarios {
  with_server(() => {
    crew = Crew(small, squats_from(140, max_reps: 20))
    _ = report(crew.ann, crew.start(), 20, 8)
    wait(day * 7)
    _ = report(crew.ann, crew.visit(small), 20, 8)
    wait(day * 6)
    expect next_of(crew.visit(home)) == "5 at 140.00, due 140.00, first_time"
    wait(day * 2)
    kill()
    scenarios.start([])
    expect next_of(crew.visit(home)) == "5 at 110.00, due 112.00, long_break"
    crew.squat(200, failed: true)
    expect next_of(crew.ann.get("/session")) == "5 at 110.00, due 112.00, long_break"
  })
}

test "a second long break doesn't lower a restart that only light sets followed" with scenarios {
  with_server(() => {
    crew = opening(squats_from(140, max_reps: 20))
    wait(day * 21)
    light = crew.visit(small)
    expect next_of(light) == "20 at 60.00, due 112.00, long_break"
    _ = report(crew.ann, light, 20, 8)

    wait(day * 28)  // Their logins have ended by now.
    back = Crew { ..crew, ann: log_in("ann"), kim: log_in("kim") }
    expect next_of(back.visit(home)) == "5 at 110.00, due 112.00, long_break"
  })
}

test "the starting load has its break though a failed set came before the light ones"
    with scenarios {
  with_server(() => {
    crew = Crew(home, squats_from(140, max_reps: 20))
    crew.squat(150, failed: true, reps: 0)
    light = crew.visit(small)
    expect next_of(light) == "20 at 60.00, due 135.00, back_off"
    _ = report(crew.ann, light, 20, 8)
    wait(day * 21)
    expect next_of(crew.visit(home)) == "5 at 110.00, due 112.00, long_break"
  })
}

test "a short session allows time for the extra repetitions" with scenarios {
  (max_reps, target, kept) = each((some(20), 20, 3), (none, 5, 4))
  with_server(() => {
    first = Crew(small, squats_from(140, max_reps)).start(`,"minutes":11`)
    expect next_of(first) == "{target} at 60.00, due 140.00, first_time"
    expect first.int_at("plan.0.sets_left") == kept
    expect first.int_at("plan.0.sets_trimmed") == 20 - kept
  })
}

test "a body-weight exercise progresses by repetitions" with scenarios {
  with_server(() => {
    crew = Crew(home, sets_of(Exercise { name: "Push-up", reps: 10, max_reps: 14 }))
    var shown = crew.start()
    expect next_of(shown) == "10 at 0.00, due 0.00, first_time"
    for target in [11, 12, 13, 14, 14] {
      shown = report(crew.ann, shown, 15, 6)
      expect next_of(shown) == "{target} at 0.00, due 0.00, same_load"
    }

    wait(day * 14)
    shown = crew.start()
    expect next_of(shown) == "11 at 0.00, due 0.00, long_break"
    for (reps, effort, target) in [(11, 8, 11), (11, 6, 12), (11, 6, 11), (9, 6, 10)] {
      shown = report(crew.ann, shown, reps, effort)
      expect shown.int_at("next.target_reps") == target
    }

    expect crew.ann.get("/sets?exercise=push-up").json_at("sets.0.failed") == "true"
  })
}

test "a body-weight target follows any program, but not own sets or sets with a bar"
    with scenarios {
  with_server(() => {
    crew = Crew(home, sets_of(unloaded_squat))
    expect report(crew.ann, crew.start(), 9, 6).int_at("next.target_reps") == 5
    crew.rewrite(sets_of(Exercise { ..unloaded_squat, max_reps: 20 }))
    second = crew.visit(home)
    expect second.int_at("next.target_reps") == 6
    _ = report(crew.ann, second, 6, 6)

    wait(day * 13)
    crew.squat(0, working: true, reps: 18)
    loaded = Crew { ..crew, program: add_program(crew.cal, squats_from(140, max_reps: 20)) }
    _ = report(crew.ann, loaded.visit(small), 20, 6)
    expect next_of(crew.visit(home)) == "7 at 0.00, due 0.00, back_off"
    wait(day)
    expect next_of(crew.visit(home)) == "5 at 0.00, due 0.00, back_off"
  })
}
