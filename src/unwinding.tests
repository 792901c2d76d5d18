import ./credentials { Credential }
import ./histories { enrolled }

test "a theft is followed down every chain, from its very moment" {
  var story = enrolled()
  story.add("burner", :phone, ["web"])
  story.add("laptop", :device, ["web"])
  story.add("later", :session, ["laptop"])
  story.add("codes", :recovery_codes, ["later"])
  expect story.unwound("web", each(-100, 5)) == "web burner laptop later codes / phone"
  expect story.unwound("web", 6) == "web laptop later codes /"
  expect story.unwound("web", each(7, 1_000_000)) == "web /"
}

test "a credential survives if its other proofs were enough under the policy of its day" {
  var story = enrolled()
  story.add("tablet", :device, ["web", "app"])
  story.policy.add_device = [[:session, :password], [:session, :phone]]
  story.add("laptop", :device, ["app", "password"])
  story.add("watch", :device, ["app", "password", "phone"])
  story.policy.add_device = [[:session]]
  expect story.unwound("web", 5) == "web /"
  expect story.unwound("password", 5) == "password laptop /"
}

test "what the intruder revoked is restored, apart from a session" {
  var story = enrolled()
  story.revoke("password", ["web"])
  story.revoke("app", ["web"])
  expect story.unwound("web", 5) == "web / password"
}

test "a displaced phone isn't restored once the customer has revoked or replaced it" {
  var story = enrolled()
  story.add("burner", :phone, ["web"])
  var disowned = copy story, replaced = copy story
  disowned.revoke("phone", ["app"])
  expect disowned.unwound("web", 5) == "web burner /"

  replaced.add("polish", :phone, ["app"])
  expect replaced.unwound("web", 5) == "web /"
  replaced.revoke("polish", ["app"])
  expect replaced.unwound("web", 5) == "web /"

  story.revoke("burner", ["app"])
  expect story.unwound("web", 5) == "web / phone"
}

test "a number that was revoked or stolen isn't restored under an earlier id" {
  var story = enrolled()
  story.add("again", :phone, ["web"], name: "phone")
  expect story.unwound("web", 5, known: [story.theft("again", 6)]) == "web /"
  story.revoke("again", ["app"])
  expect story.unwound("web", 5) == "web /"
}

test "a stolen number that was added again at a branch is kept" {
  var story = enrolled()
  story.add("new-sim", :phone, ["passport"], name: "phone")
  story.add("later", :session, ["password", "new-sim"])
  expect story.unwound("phone", 5) == "/"
}

test "a later id is missed only if it's from before the theft, and hasn't been undone" {
  var story = enrolled()
  story.add("again", :phone, ["web"], name: "phone")
  expect find_missed_id(story.changes, [], [story.theft("phone", 6)]) == 5
  expect find_missed_id(story.changes, [], [story.theft("phone", 5)]) is none
  expect find_missed_id(story.changes, [story.theft("web", 5)], [story.theft("phone", 6)]) is none
}

test "an empty history comes to nothing" { expect unwind([], [], []).working == [] }

// This takes about a second. Comparing each proof with each theft would run past the time limit.
test "thousands of earlier thefts don't hold up the next report" {
  var story = enrolled(), known = List<Theft>()
  story.add("tablet", :device, List.filled(16, "web"))
  for number in 6..20_000 {
    credential = Credential { id: "d{number}", kind: :device, name: "d{number}", detail: none }
    story.changes.push(Change { ..story.changes[5], credential })
    known.push(Theft { number, credential, from: Moment.epoch() })
  }

  effects = unwind(story.changes, known, [story.theft("app", 5)])
  expect story.ids(effects.working) == "passport password phone web tablet"
}
