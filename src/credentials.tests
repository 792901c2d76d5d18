fn name_of(kind: Kind, detail: Detail?) -> Text? { Credential("c1", kind, detail)?.name }

test "a contact has to have its detail" {
  expect name_of(each(:phone, :email, :address), none) is none
  expect name_of(:address, " \n") is none
}

test "a phone number has one spelling" {
  expect name_of(:phone, "+380671234567") == "+380671234567"
  expect name_of(:phone, each("0671234567", "+380 67 123 45 67", "+0380671234567", "+")) is none
}

test "an email or an address is the same in any case" {
  expect name_of(:email, "Olena@Example.com") == "olena@example.com"
  expect name_of(:address, "Київ, Хрещатик 1") == name_of(:address, "КИЇВ,  хрещатик 1 ")
  expect name_of(:address, "Київ, Хрещатик 1") != name_of(:address, "Київ, Хрещатик 2")
}

test "a malformed email is refused" {
  expect name_of(:email, each("olena", "@example.com", "olena@", "a@b@c", "a@b ")) is none
}

test "two devices with one label are different things" { expect name_of(:device, "iPhone") == "c1" }

test "an email or an address is the same however its letters and spaces were typed" {
  (kind, typed, retyped) = each(
    (Kind.address, "Київ, Хрещатик 1", "Київ,\u{a0}Хрещатик \u{a0}1"),
    (Kind.email, "їжак@пошта.укр", "і\u{308}жак@пошта.укр"),
    (Kind.email, "οδοσ@example.gr", "ΟΔΟΣ@example.gr"),
  )
  expect name_of(kind, Detail(typed)) == name_of(kind, Detail(retyped))
}

test "emails that differ in more than case are different" {
  expect name_of(:email, "a@straße.de") != name_of(:email, "a@strasse.de")
  expect name_of(:email, "їжак@пошта.укр") != name_of(:email, "іжак@пошта.укр")
}
