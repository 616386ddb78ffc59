import server/scenarios
import ./scenes { sign_up, with_server }

// This is text, so that a test can make it something that no Gym could be.
const rig_gym = `
  {"name":"Rig","bars":[{"name":"Olympic","kind":"barbell","kg":20}],
   "plates":[{"kg":20,"count":4},{"kg":10,"count":2},{"kg":5,"count":2},{"kg":2.5,"count":1}]}
  `

test "a keeper lists a gym" with scenarios {
  with_server(() => {
    reply = sign_up("kim").post("/gyms", rig_gym)
    expect reply.status() == 201
    expect reply.json_at("plates.3") == `{"kg":2.50,"count":1}`
  })
}

test "equipment that makes no sense is refused" with scenarios {
  with_server(() => {
    kim = sign_up("kim")
    for (good, bad) in [
      (`"kg":5,`, `"kg":10,`),
      (`"kg":5,`, `"kg":0,`),
      (`"kg":5,`, `"kg":5.001,`),
      (`"kg":5,`, `"kg":1001,`),
      (`"count":4`, `"count":-1`),
      (`"Rig"`, `" "`),
      (`"bars":[`, `"bars":[{"name":"olympic","kind":"trap bar","kg":25},`),
    ] {
      expect kim.post("/gyms", rig_gym.replace(good, bad)).status() == 400
    }
  })
}

test "any member who has its id reads a gym, and only its keeper changes it" with scenarios {
  with_server(() => {
    (kim, ann) = (sign_up("kim"), sign_up("ann"))
    path = "/gyms/{kim.post("/gyms", rig_gym).text_at("id")}"
    expect kim.get("/gyms").text_at("gyms.0.name") == "Rig"
    expect ann.get("/gyms").int_at("gyms.size") == 0
    expect scenarios.anonymous().get(path).status() == 401

    renamed = rig_gym.replace("Rig", "Deck 2")
    expect ann.put(path, renamed).status() == 403 and ann.delete(path).status() == 403
    expect ann.get(path).text_at("name") == "Rig"
    expect kim.put(path, renamed).status() == 200
    expect ann.get(path).text_at("name") == "Deck 2"

    expect kim.delete(path).status() == 204
    expect ann.get(path).status() == 404 and kim.put(path, renamed).status() == 404
  })
}
