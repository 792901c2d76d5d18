import server/scenarios { anonymous, kill, start }
import ./scenes { staff, system, with_server }

with scenarios

const passport = `{"id":"passport","kind":"identity_document"}`

test "only staff record an identity document" {
  with_server(() => {
    expect anonymous().post("/customers/olena/credentials", passport).status() == 401
    expect system().post("/customers/olena/credentials", passport).status() == 403
    expect staff().post("/customers/olena/credentials", passport).status() == 201
  })
}

test "a customer's credential id is never used again, even after a crash" {
  with_server(() => {
    expect staff().post("/customers/olena/credentials", passport).status() == 201
    kill()
    start([])
    expect staff().post("/customers/olena/credentials", passport).text_at("error") == "id_taken"
    expect staff().post("/customers/taras/credentials", passport).status() == 201
  })
}
