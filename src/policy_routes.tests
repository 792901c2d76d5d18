import json
import server/scenarios { kill, start }
import ./scenes { add, enroll, staff, system, with_server }

with scenarios

const strict = Policy { ..policy.first_policy, add_device: [[:session, :phone]] }

test "a new policy applies to later changes, and outlasts a restart" {
  with_server(() => {
    enroll()
    expect staff().put("/policy", json.encode(strict)).status() == 200
    kill()
    start([])
    expect system().get("/policy").json_at("add_device") == `[["session","phone"]]`
    expect add(system(), "tablet", "device", ["s1"]).status() == 422
    expect add(system(), "tablet", "device", ["s1", "sim"]).status() == 201
  })
}

test "only staff set the policy, and it has to ask for some proof" {
  with_server(() => {
    expect system().put("/policy", json.encode(strict)).status() == 403
    open = json.encode(strict).replace(`[["session","phone"]]`, "[[]]")
    expect staff().put("/policy", open).text_at("field") == "add_device"
  })
}
