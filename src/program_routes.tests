import server/scenarios
import ./scenes { hitch, sign_up, squats, with_server }

test "any member who has its id reads a program, and only its coach changes it" with scenarios {
  with_server(() => {
    (cal, ann) = (sign_up("cal"), sign_up("ann"))
    path = "/programs/{cal.post("/programs", hitch).text_at("id")}"
    expect cal.get("/programs").text_at("programs.0.name") == "Hitch"
    expect ann.get("/programs").int_at("programs.size") == 0
    expect ann.get(path).json_at("exercises.0.safe_in_rough_weather") == "false"
    expect ann.get(path).json_at("long_break.stop_at_empty_bar") == "false"

    longer = hitch.replace(`"days":14`, `"days":21`)
    expect ann.put(path, longer).status() == 403 and ann.delete(path).status() == 403
    expect cal.put(path, longer).status() == 200
    expect ann.get(path).int_at("long_break.days") == 21
    expect cal.delete(path).status() == 204 and ann.get(path).status() == 404
  })
}

test "a program that can't be followed is refused" with scenarios {
  with_server(() => {
    cal = sign_up("cal")
    for (good, bad, reason) in [
      (`["Wall sit"]`, `["Lunge"]`, "isn't one of its exercises"),
      (`"exercise":"Squat"`, `"exercise":"Lunge"`, "isn't one of its exercises"),
      (`"name":"Floor press"`, `"name":"SQUAT"`, "its own name"),
      (`"start_kg":60,`, "", "both a bar and a start_kg"),
      (`"min_sets":2`, `"min_sets":4`, "more min_sets than sets"),
      (`"lower_by_percent":20`, `"lower_by_percent":0`, "lower_by_percent"),
    ] {
      reply = cal.post("/programs", hitch.replace(good, bad))
      expect reply.status() == 400 and reply.contains(reason)
    }
  })
}

test "max_reps is a whole number above the exercise's reps, and at most 1,000" with scenarios {
  with_server(() => {
    cal = sign_up("cal")
    for most in ["5", "4", "7.5", "1001", "0", "-6"] {
      expect cal.post("/programs", squats_up_to(most)).status() == 400
    }

    expect cal.get("/programs").int_at("programs.size") == 0
    for most in ["6", "1000"] {
      saved = cal.get("/programs/{cal.post("/programs", squats_up_to(most)).text_at("id")}")
      expect saved.json_at("exercises.0.max_reps") == most
    }

    expect not cal.post("/programs", squats).contains("max_reps")
  })
}

fn squats_up_to(max_reps: Str) -> Text {
  squats.replace(`"start_kg":60`, `"start_kg":60,"max_reps":` + max_reps)
}

test "round_to_nearest is true or false, and is false if it's left out" with scenarios {
  with_server(() => {
    cal = sign_up("cal")
    for setting in ["1", "0", `"yes"`, `"true"`, "null"] {
      expect cal.post("/programs", squats_rounded(setting)).status() == 400
    }

    expect cal.get("/programs").int_at("programs.size") == 0
    for setting in ["true", "false"] {
      path = "/programs/{cal.post("/programs", squats_rounded(setting)).text_at("id")}"
      expect cal.get(path).json_at("exercises.0.round_to_nearest") == setting
      scenarios.kill()
      scenarios.start([])
      expect cal.get(path).json_at("exercises.0.round_to_nearest") == setting
      expect cal.get(path).json_at("exercises.1.round_to_nearest") == "false"
    }
  })
}

fn squats_rounded(setting: Str) -> Text {
  squats.replace(`"start_kg":60`, `"start_kg":60,"round_to_nearest":` + setting)
}
