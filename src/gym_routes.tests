import server/scenarios
import ./scenes { rig_gym, sign_up, with_server }

test "a keeper lists a gym" with scenarios {
  with_server(() => {
    reply = sign_up("kim").post("/gyms", rig_gym)
    expect reply.status() == 201
    expect reply.json_at("plates.3") == `{"kg":2.50,"count":1}`
  })
}

test "equipment that makes no sense is refused" with scenarios {
  with_server(() => {
    kim = sign_up("kim")
    for (good, bad) in [
      (`"kg":5,`, `"kg":10,`),
      (`"kg":5,`, `"kg":0,`),
      (`"kg":5,`, `"kg":5.001,`),
      (`"kg":5,`, `"kg":1001,`),
      (`"count":4`, `"count":-1`),
      (`"Rig"`, `" "`),
      (`"bars":[`, `"bars":[{"name":"olympic","kind":"trap bar","kg":25},`),
    ] {
      expect kim.post("/gyms", rig_gym.replace(good, bad)).status() == 400
    }
  })
}
