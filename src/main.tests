import json
import server/access_test { Customer }
import server/request_search
import server/scenarios
import ./policy { first_policy }
import ./scenes { staff, system, with_server }

with scenarios

// Sends each route a request that works, for the search to vary.
fn set_up_customer(name: Str) -> Customer {
  path = "/customers/{name}"
  expect staff().put("/policy", json.encode(first_policy)).status() == 200
  for body in [
    `{"id":"passport","kind":"identity_document"}`,
    `{"id":"phone","kind":"phone","detail":"+380671234567","proofs":["passport"]}`,
    `{"id":"stolen","kind":"session","proofs":["passport"]}`,
    `{"id":"burner","kind":"phone","detail":"+380501111111","proofs":["stolen"]}`,
    `{"id":"codes","kind":"recovery_codes","proofs":["stolen"]}`,
    `{"id":"laptop","kind":"device","proofs":["stolen"]}`,
  ] {
    expect staff().post("{path}/credentials", body).status() == 201
  }

  expect system().post("{path}/credentials/laptop/revocations", `{"proofs":["stolen"]}`).status()
    == 201
  expect system().post("{path}/credentials/codes/revocations", `{"used_up":true}`).status() == 201
  expect staff().post("{path}/holds", `{"ids":["phone","burner"]}`).status() == 201
  expect staff().post("{path}/releases", `{"ids":["burner"]}`).status() == 201
  expect staff().get("{path}/preview?stolen=stolen&from=2027-01-01T00:00:00Z").status() == 200
  expect staff()
      .post("{path}/thefts", `{"stolen":["stolen"],"from":"2027-01-01T00:00:00Z"}`)
      .status()
    == 201
  Customer { people: [staff(), system()] }
}

// This sends thousands of generated requests, and fails if one breaks a rule in state.stet, causes
// a panic or gets a 500.
test "no sequence of requests breaks a rule" (seed: request_search.Seed) {
  request_search.run(with_server, seed, set_up_customer)
}
