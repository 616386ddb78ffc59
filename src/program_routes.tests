import json
import server/scenarios
import ./bodies { hitch, squats }
import ./scenes { add_program, sign_up, with_server }

fn hitch_with(change: fn(edit bodies.Program)) -> Text {
  var changed = copy hitch
  change(edit changed)
  json.encode(changed)
}

// A program whose Squat has one more field. Its value is JSON, so it may be of the wrong type.
fn squats_with(field: Str, value: Str) -> Text {
  """
    \{"name":"Squats","long_break":\{"days":14,"lower_by_percent":20},
     "exercises":[
       \{"name":"Squat","bar":"barbell","start_kg":60,"reps":5,"{field}":{value}},
       \{"name":"Split squat","reps":5}],
     "workouts":[\{"name":"A","blocks":[\{"exercise":"Squat","sets":5}]}]}
    """
}

test "any member who has its id reads a program, and only its coach changes it" with scenarios {
  with_server(() => {
    (cal, ann) = (sign_up("cal"), sign_up("ann"))
    path = "/programs/{add_program(cal, hitch)}"
    expect cal.get("/programs").text_at("programs.0.name") == "Hitch"
    expect ann.get("/programs").int_at("programs.size") == 0
    expect ann.get(path).json_at("exercises.0.safe_in_rough_weather") == "false"
    expect ann.get(path).json_at("long_break.stop_at_empty_bar") == "false"

    longer = hitch_with(it => it.long_break.days = 21)
    expect ann.put(path, longer).status() == 403 and ann.delete(path).status() == 403
    expect cal.put(path, longer).status() == 200
    expect ann.get(path).int_at("long_break.days") == 21
    expect cal.delete(path).status() == 204 and ann.get(path).status() == 404
  })
}

test "a program that can't be followed is refused" with scenarios {
  with_server(() => {
    cal = sign_up("cal")
    for (body, reason) in [
      (hitch_with(it => it.exercises[0].substitutes = ["Lunge"]), "isn't one of its exercises"),
      (hitch_with(it => it.workouts[0].blocks[0].exercise = "Lunge"), "isn't one of its exercises"),
      (hitch_with(it => it.exercises[1].name = "SQUAT"), "its own name"),
      (hitch_with(it => it.exercises[0].start_kg = none), "both a bar and a start_kg"),
      (hitch_with(it => it.workouts[0].blocks[0].min_sets = 4), "more min_sets than sets"),
      (hitch_with(it => it.long_break.lower_by_percent = 0), "lower_by_percent"),
    ] {
      reply = cal.post("/programs", body)
      expect reply.status() == 400 and reply.contains(reason)
    }
  })
}

test "max_reps is a whole number above the exercise's reps, and at most 1,000" with scenarios {
  with_server(() => {
    cal = sign_up("cal")
    for most in ["5", "4", "7.5", "1001", "0", "-6"] {
      expect cal.post("/programs", squats_with("max_reps", most)).status() == 400
    }

    expect cal.get("/programs").int_at("programs.size") == 0
    for most in ["6", "1000"] {
      id = cal.post("/programs", squats_with("max_reps", most)).text_at("id")
      saved = cal.get("/programs/{id}")
      expect saved.json_at("exercises.0.max_reps") == most
    }

    expect not cal.post("/programs", json.encode(squats)).contains("max_reps")
  })
}

test "round_to_nearest is true or false, and is false if it's left out" with scenarios {
  with_server(() => {
    cal = sign_up("cal")
    for setting in ["1", "0", `"yes"`, `"true"`, "null"] {
      expect cal.post("/programs", squats_with("round_to_nearest", setting)).status() == 400
    }

    expect cal.get("/programs").int_at("programs.size") == 0
    for setting in ["true", "false"] {
      id = cal.post("/programs", squats_with("round_to_nearest", setting)).text_at("id")
      path = "/programs/{id}"
      expect cal.get(path).json_at("exercises.0.round_to_nearest") == setting
      scenarios.kill()
      scenarios.start([])
      expect cal.get(path).json_at("exercises.0.round_to_nearest") == setting
      expect cal.get(path).json_at("exercises.1.round_to_nearest") == "false"
    }
  })
}
