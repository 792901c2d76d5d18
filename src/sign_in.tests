import ./policy { first_policy }

fn with_only(at_hand: [(Kind, Str)]) -> Prospects {
  prospects(first_policy.sign_in, at_hand.map(((kind, name)) => Credential {
    id: name.trim_prefix("+"),
    kind,
    name,
    detail: none,
  }))
}

test "a Ukrainian phone needs roaming, and a foreign one doesn't" {
  expect with_only([(:password, "p"), (:phone, "+380671234567")]).best_reach == :with_roaming
  expect with_only([(:password, "p"), (:phone, "+48512345678")]).best_reach == :anywhere
}

test "half of a way is no way" {
  expect with_only([(:password, "p"), (:email, "e")]) == Prospects { ways: [], best_reach: none }
  expect with_only([(:password, "p"), (:identity_document, "d")]).best_reach == :at_a_branch
}

test "a way lists every credential that will do" {
  found = with_only([(:device, "tablet"), (:phone, "+380671234567"), (:device, "laptop")])
  expect found.ways
    == [Way { steps: [Step { kind: :device, any_of: ["tablet", "laptop"] }], reach: :anywhere }]
}
