// Scenes in which a load may be rounded up to the plates.
import server/scenarios { Reply, day, wait }
import ./bodies { Exercise, sets_of, squat, squats_from, unloaded_squat }
import ./gym { Bar, Gym }
import ./samples { coarse, gym_with, home, olympic, small }
import ./scenes { Crew, next_of, number_of, opening, report, with_server }
import ./values { Weight }

const rounded_squat = Exercise { ..squat, start_kg: 97.5, round_to_nearest: true }
const short = Bar { name: "Short", kind: "barbell", kg: 15 }

fn with_bar(gym: Gym, bar: Bar) -> Gym { Gym { ..gym, bars: gym.bars + [bar] } }

fn Crew.next_day(self, gym: Gym) -> Reply {
  wait(day)
  @visit(gym)
}

test "a set that's rounded up counts at the load on the bar" with scenarios {
  with_server(() => {
    crew = opening(sets_of(rounded_squat))
    set = crew.next_day(coarse)
    expect next_of(set) == "5 at 100.00, due 97.50, same_load"
    expect set.json_at("next.per_side") == "[20.00,20.00]"
    _ = report(crew.ann, set, 5, 8)
    logged = crew.ann.get("/sets?exercise=squat")
    expect logged.int_at("sets.0.reps") == 5 and logged.json_at("sets.0.kg") == "100.00"
    expect next_of(crew.next_day(home)) == "5 at 100.00, due 100.00, same_load"
  })
}

test "with the setting false or left out, a load is rounded down" with scenarios {
  setting = each(some(false), none)
  with_server(() => {
    crew = opening(squats_from(97.5, round_to_nearest: setting))
    expect next_of(crew.next_day(coarse)) == "5 at 80.00, due 97.50, same_load"
  })
}

test "the nearest load may be above or below, and a tie goes to the lighter" with scenarios {
  (due, gym, kg) = each(
    (Weight(87.5), coarse, 80),
    (Weight(90), coarse, 80),
    (Weight(92.5), coarse, 100),
    (Weight(140), small, 60),
  )
  with_server(() => {
    expect next_of(opening(squats_from(due, round_to_nearest: true)).next_day(gym))
      == "5 at {kg}.00, due {due}, same_load"
  })
}

test "a step is taken from the load that was rounded up" with scenarios {
  with_server(() => {
    crew = opening(sets_of(Exercise { ..rounded_squat, start_kg: 60, step_kg: 2 }))
    third = report(crew.ann, crew.ann.get("/session"), 5, 6)
    expect next_of(third) == "5 at 62.50, due 62.00, step_up"
    expect third.json_at("next.changes.put_on") == "[1.25]"

    fourth = report(crew.ann, third, 5, 6)
    expect next_of(fourth) == "5 at 65.00, due 64.50, step_up"
    expect fourth.json_at("next.changes.take_off") == "[1.25]"
    expect fourth.json_at("next.changes.put_on") == "[2.50]"
  })
}

test "only a set that's rounded down has extra repetitions" with scenarios {
  with_server(() => {
    crew = opening(squats_from(97.5, max_reps: 20, round_to_nearest: true))
    set = crew.next_day(coarse)
    expect next_of(set) == "5 at 100.00, due 97.50, same_load"
    expect crew.ann.patch("/session", `{"minutes":10}`).int_at("plan.0.sets_left") == 4
    expect crew.ann.patch("/session", `{"minutes":null}`).status() == 200
    expect next_of(report(crew.ann, set, 5, 6)) == "5 at 100.00, due 102.50, step_up"
  })
}

test "repetitions make up for a load that's nearer below" with scenarios {
  with_server(() => {
    crew = opening(squats_from(87.5, max_reps: 20, round_to_nearest: true))
    expect next_of(crew.next_day(coarse)) == "8 at 80.00, due 87.50, same_load"
  })
}

test "the nearest load is on any bar of the exercise's kind" with scenarios {
  (kind, bar, kg) = each(("barbell", "Short", "95.00"), ("trap", "Olympic", "100.00"))
  with_server(() => {
    set = opening(squats_from(92.5, round_to_nearest: true))
      .next_day(with_bar(coarse, Bar { ..short, kind }))
    expect set.json_at("next.kg") == kg and set.text_at("next.bar") == bar
    expect set.json_at("next.per_side") == "[20.00,20.00]"
  })
}

test "of two bars that make a load, the first listed is used, rounded up or not" with scenarios {
  (bars, bar, per_side) = each(
    ([olympic, short], "Olympic", "[10.00,10.00]"),
    ([short, olympic], "Short", "[10.00,10.00,2.50]"),
  )

  (is_rounded, due) = each((false, "60.00"), (true, "59.00"))
  with_server(() => {
    gym = Gym { ..gym_with([(10, 4), (2.5, 2)]), bars: bars[..] }
    crew = Crew(gym, squats_from(60, round_to_nearest: is_rounded))
    if is_rounded { crew.squat(59, working: true) }
    set = crew.start()
    expect set.json_at("next.kg") == "60.00" and set.json_at("next.due_kg") == due
    expect set.text_at("next.bar") == bar and set.json_at("next.per_side") == per_side
  })
}

test "new plates bring a set that was rounded up back down, with a new number" with scenarios {
  with_server(() => {
    crew = opening(sets_of(rounded_squat))
    first = crew.next_day(coarse)
    expect first.json_at("next.kg") == "100.00"
    Crew { ..crew, gym: first.text_at("gym") }.restock(home)
    again = crew.ann.patch("/session", "\{}")
    expect again.json_at("next.kg") == "97.50" and number_of(again) > number_of(first)
  })
}

test "a substitute follows its own setting" with scenarios {
  (is_set, kg) = each((true, "100.00"), (false, "80.00"))
  with_server(() => {
    trap_squat = Exercise {
      ..rounded_squat,
      name: "Trap squat",
      bar: "trap",
      round_to_nearest: not is_set,
    }

    program =
      sets_of(trap_squat, substitute: Exercise { ..rounded_squat, round_to_nearest: is_set })
    set = opening(program).next_day(coarse)
    expect set.text_at("next.exercise") == "Squat" and set.json_at("next.kg") == kg
  })
}

test "the setting does nothing without a bar" with scenarios {
  with_server(() => {
    crew = Crew(home, sets_of(Exercise { ..unloaded_squat, round_to_nearest: true }))
    first = crew.start()
    expect next_of(first) == "5 at 0.00, due 0.00, first_time"
    expect next_of(report(crew.ann, first, 5, 6)) == "5 at 0.00, due 0.00, same_load"
  })
}

test "a back-off is rounded down, however near the failed load is" with scenarios {
  (failed, expected) = each((Weight(97.5), "80.00, due 92.62"), (Weight(100), "80.00, due 95.00"))
  with_server(() => {
    crew = Crew(home, sets_of(Exercise { ..rounded_squat, start_kg: failed, back_off_percent: 5 }))
    _ = report(crew.ann, crew.start(), 4, 10)
    expect next_of(crew.next_day(coarse)) == "5 at {expected}, back_off"
  })
}

test "a failed load holds rounding back for the rest of its session" with scenarios {
  with_server(() => {
    crew = opening(sets_of(rounded_squat))
    _ = crew.next_day(coarse)
    crew.squat(98, failed: true)
    crew.squat(95, working: true)
    expect next_of(crew.ann.get("/session")) == "5 at 80.00, due 95.00, same_load"
    expect next_of(crew.next_day(coarse)) == "5 at 100.00, due 95.00, same_load"
  })
}

test "a restart isn't rounded up, even if it may stop at the empty bar" with scenarios {
  stops = each(false, true)
  with_server(() => {
    program = squats_from(97.5, max_reps: 20, round_to_nearest: true)
    crew = opening(program.stopping_at_empty_bar(stops))
    wait(day * 14)
    expect next_of(crew.visit(coarse)) == "15 at 60.00, due 78.00, long_break"
  })
}

test "a restart stops at the lightest empty bar, though another is nearer" with scenarios {
  with_server(() => {
    crew = opening(squats_from(22.5, round_to_nearest: true).stopping_at_empty_bar())
    wait(day * 14)
    expect next_of(crew.visit(coarse)) == "5 at 20.00, due 18.00, long_break"
    expect crew.visit(with_bar(coarse, short)).json_at("next.kg") == "15.00"
  })
}

test "a set is rounded up as far as the coach's largest jump, and no further" with scenarios {
  (jump, kg) = each((Weight(7.49), 80), (Weight(7.5), 100))
  with_server(() => {
    crew = opening(sets_of(Exercise { ..rounded_squat, start_kg: 92.5, max_jump_kg: jump }))
    expect next_of(crew.next_day(coarse)) == "5 at {kg}.00, due 92.50, same_load"
  })
}

test "a first set isn't rounded up above the starting load" with scenarios {
  with_server(() => {
    expect next_of(Crew(coarse, sets_of(rounded_squat)).start())
      == "5 at 80.00, due 97.50, first_time"
  })
}

test "failing a set of the lifter's own after a light one doesn't add weight" with scenarios {
  with_server(() => {
    crew = Crew(coarse, squats_from(97.5, max_reps: 20, round_to_nearest: true))
    expect next_of(report(crew.ann, crew.start(), 12, 8)) == "12 at 80.00, due 97.50, first_time"
    crew.squat(105, failed: true, reps: 0)
    expect next_of(crew.ann.get("/session")) == "11 at 80.00, due 94.50, back_off"
  })
}

test "a failed load isn't given again by rounding up, in that session or the next" with scenarios {
  with_server(() => {
    crew = Crew(coarse, squats_from(80, round_to_nearest: true))
    expect next_of(report(crew.ann, crew.start(), 2, 8)) == "5 at 60.00, due 72.00, back_off"
    expect next_of(crew.next_day(coarse)) == "5 at 60.00, due 72.00, back_off"
  })
}

test "a back-off is rounded down in any gym" with scenarios {
  with_server(() => {
    crew = Crew(home, squats_from(110, round_to_nearest: true))
    expect next_of(report(crew.ann, crew.start(), 2, 8)) == "5 at 97.50, due 99.00, back_off"
    expect next_of(crew.next_day(coarse)) == "5 at 80.00, due 99.00, back_off"
  })
}

test "a back-off is rounded down until light sets have made up for it" with scenarios {
  with_server(() => {
    crew = Crew(coarse, squats_from(80, max_reps: 20, round_to_nearest: true))
    second = report(crew.ann, crew.start(), 2, 8)
    expect next_of(second) == "12 at 60.00, due 72.00, back_off"
    third = report(crew.ann, second, 5, 8)
    expect next_of(third) == "12 at 60.00, due 72.00, back_off"
    expect next_of(report(crew.ann, third, 12, 8)) == "5 at 80.00, due 72.00, same_load"
  })
}

test "an all-out light set is followed by the same again" with scenarios {
  (effort, expected) = each((10, "10 at 80.00"), (8, "5 at 100.00"))
  with_server(() => {
    crew = Crew(coarse, squats_from(80, max_reps: 20, round_to_nearest: true))
    var shown = crew.start()
    for _ in 0..5 {
      shown = report(crew.ann, shown, shown.int_at("next.target_reps"), 6)
    }

    expect next_of(shown) == "10 at 80.00, due 92.50, step_up"
    expect next_of(report(crew.ann, shown, 10, effort)) == "{expected}, due 91.43, same_load"
  })
}

test "a load is rounded down after too hard a set, unless that's only for the record"
    with scenarios {
  is_own = each(false, true)
  (effort, kg) = each((9, 80), (8, 100))
  with_server(() => {
    crew = Crew(home, sets_of(rounded_squat))
    if is_own {
      crew.squat(97.5, working: true, effort: effort)
    } else {
      _ = report(crew.ann, crew.start(), 5, effort)
    }

    expect next_of(crew.next_day(coarse)) == "5 at {kg}.00, due 97.50, same_load"
    for other_effort in [10, 1] {
      crew.squat(97.5, working: false, effort: other_effort)
      crew.squat(0, working: true, effort: other_effort)
      expect next_of(crew.next_day(coarse)) == "5 at {kg}.00, due 97.50, same_load"
    }
  })
}

test "a set is too hard by the effort that's asked for now" with scenarios {
  (asked, kg) = each((7, 80), (8, 100), (9, 100))
  with_server(() => {
    crew = opening(sets_of(rounded_squat))
    program = sets_of(Exercise { ..rounded_squat, effort: asked })
    crew.rewrite(program)
    expect next_of(crew.next_day(coarse)) == "5 at {kg}.00, due 97.50, same_load"
  })
}
