test "proofs are enough if they cover all of one way" {
  need = first_policy.need_to_add(:session)
  expect is_enough(need, [:phone, :email, :password]) and is_enough(need, [:device])
  expect not is_enough(need, [:phone, :recovery_codes]) and not is_enough(need, [:phone, :phone])
}

test "at first, one session can add a phone, codes or a device" {
  expect is_enough(first_policy.need_to_add(each(:phone, :recovery_codes, :device)), [:session])
}

test "only an identity document can be added with no proofs" {
  kind = each(Kind.all)
  expect is_enough(first_policy.need_to_add(kind), []) == (kind is :identity_document)
}

test "a policy can't have a way that's empty, repeats a kind or uses an address" {
  expect Ways.of([]) is none
  expect Ways.of([[:session], []]) is none
  expect Ways.of([[:device, :device]]) is none
  expect Ways.of([[:address]]) is none
}
