import server/scenarios
import ./gym { Gym }
import ./samples { rig }
import ./scenes { Crew, add_gym, report, with_server }

test "progress is added up across gyms, and for each one" with scenarios {
  with_server(() => {
    var crew = Crew()
    _ = report(crew.ann, report(crew.ann, crew.start(), 5, 6), 5, 6)
    _ = crew.ann.delete("/session")
    _ = crew.kim.delete("/gyms/{crew.gym}")

    crew.gym = add_gym(crew.ann, Gym { ..rig, name: "Garage" })
    _ = report(crew.ann, crew.start(), 2, 10)

    all = crew.ann.get("/progress")
    expect all.int_at("exercises.size") == 1 and all.int_at("exercises.0.sets") == 3
    expect all.json_at("exercises.0.volume_kg") == "740.00"
    expect all.json_at("exercises.0.best.kg") == "60.00"
    expect all.json_at("exercises.0.last.kg") == "70.00"
    expect all.int_at("exercises.0.gyms.0.sets") == 2
    expect all.text_at("exercises.0.gyms.1.name") == "Garage"
    expect all.json_at("exercises.0.gyms.1.best") == "null"
    expect crew.cal.get("/progress").int_at("exercises.size") == 0

    newest = crew.ann.get("/sets?exercise=SQUAT&limit=2")
    expect newest.json_at("sets.0.failed") == "true" and newest.int_at("sets.size") == 2
    oldest = crew.ann.get("/sets?exercise=SQUAT&from={newest.text_at("next")}")
    expect oldest.int_at("sets.size") == 1 and oldest.json_at("next") == "null"
  })
}
