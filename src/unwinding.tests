import ./credentials { Credential, Kind }
import ./history { Action }
import ./policy { Policy, first_policy }

// Builds a history in which change n is made at second n.
type Story { changes: List<Change> = [], policy: Policy = first_policy }

fn Story.number(self, id: Str) -> Int {
  @changes.find_where(change => change.credential.id == id) else panic("no such credential")
}

fn Story.record(edit self, action: Action, credential: Credential, proofs: [Str]) {
  @changes.push(Change {
    at: Moment.from_seconds(@changes.size),
    action,
    credential,
    proofs: proofs.map(id => @number(id)),
    need: match action {
      :add => @policy.need_to_add(credential.kind)
      :revoke => @policy.need_to_revoke(credential.kind)
      :use_up => [[]]
    },
    recorded_by: "",
  })
}

fn Story.add(edit self, id: Str, kind: Kind, proofs: [Str], name: Str? = none) {
  @record(:add, Credential { id, kind, name: name else id, detail: none }, proofs)
}

fn Story.revoke(edit self, id: Str, proofs: [Str]) {
  credential = @changes[@number(id)].credential
  @record(:revoke, credential, proofs)
}

fn Story.theft(self, id: Str, second: Int) -> Theft {
  number = @number(id)
  Theft { number, credential: @changes[number].credential, from: Moment.from_seconds(second) }
}

fn Story.ids(self, numbers: [Int]) -> Text {
  numbers.map(number => copy @changes[number].credential.id).join(" ")
}

// Says what's removed and then what's restored, as in "a b / c".
fn Story.unwound(self, id: Str, second: Int, known: [Theft] = []) -> Text {
  effects = unwind(@changes, known, [@theft(id, second)])
  "{@ids(effects.removed)} / {@ids(effects.restored)}".trim()
}

// The next change is at second 5.
fn enrolled() -> Story {
  var story = Story {}
  story.add("passport", :identity_document, [])
  story.add("password", :password, ["passport"])
  story.add("phone", :phone, ["passport"])
  story.add("web", :session, ["password", "phone"])
  story.add("app", :session, ["password", "phone"])
  story
}

test "a theft is followed down every chain, from its very moment" {
  var story = enrolled()
  story.add("burner", :phone, ["web"])
  story.add("laptop", :device, ["web"])
  story.add("later", :session, ["laptop"])
  story.add("codes", :recovery_codes, ["later"])
  expect story.unwound("web", each(-100, 5)) == "web burner laptop later codes / phone"
  expect story.unwound("web", 6) == "web laptop later codes /"
  expect story.unwound("web", each(7, 1_000_000)) == "web /"
}

test "a credential survives if its other proofs were enough under the policy of its day" {
  var story = enrolled()
  story.add("tablet", :device, ["web", "app"])
  story.policy.add_device = [[:session, :password], [:session, :phone]]
  story.add("laptop", :device, ["app", "password"])
  story.add("watch", :device, ["app", "password", "phone"])
  story.policy.add_device = [[:session]]
  expect story.unwound("web", 5) == "web /"
  expect story.unwound("password", 5) == "password laptop /"
}

test "what the intruder revoked is restored, apart from a session" {
  var story = enrolled()
  story.revoke("password", ["web"])
  story.revoke("app", ["web"])
  expect story.unwound("web", 5) == "web / password"
}

test "a displaced phone isn't restored once the customer has revoked or replaced it" {
  var story = enrolled()
  story.add("burner", :phone, ["web"])
  var disowned = copy story, replaced = copy story
  disowned.revoke("phone", ["app"])
  expect disowned.unwound("web", 5) == "web burner /"

  replaced.add("polish", :phone, ["app"])
  expect replaced.unwound("web", 5) == "web /"
  replaced.revoke("polish", ["app"])
  expect replaced.unwound("web", 5) == "web /"

  story.revoke("burner", ["app"])
  expect story.unwound("web", 5) == "web / phone"
}

test "a number that was revoked or stolen isn't restored under an earlier id" {
  var story = enrolled()
  story.add("again", :phone, ["web"], name: "phone")
  expect story.unwound("web", 5, known: [story.theft("again", 6)]) == "web /"
  story.revoke("again", ["app"])
  expect story.unwound("web", 5) == "web /"
}

test "a stolen number that was added again at a branch is kept" {
  var story = enrolled()
  story.add("new-sim", :phone, ["passport"], name: "phone")
  story.add("later", :session, ["password", "new-sim"])
  expect story.unwound("phone", 5) == "/"
}

test "a later id is missed only if it's from before the theft, and hasn't been undone" {
  var story = enrolled()
  story.add("again", :phone, ["web"], name: "phone")
  expect find_missed_id(story.changes, [], [story.theft("phone", 6)]) == 5
  expect find_missed_id(story.changes, [], [story.theft("phone", 5)]) is none
  expect find_missed_id(story.changes, [story.theft("web", 5)], [story.theft("phone", 6)]) is none
}

test "a password that the intruder presented is restored, and pointed out" {
  var story = enrolled()
  story.add("theirs", :password, ["web", "password"])
  expect story.unwound("web", 5) == "web theirs / password"
  effects = unwind(story.changes, [], [story.theft("web", 5)])
  expect story.ids(effects.exposed) == "password" and effects.undone == [5]
}

test "a restored number is pointed out if the intruder presented it under a later id" {
  var story = enrolled()
  story.add("again", :phone, ["web"], name: "phone")
  story.add("theirs", :session, ["password", "again"])
  effects = unwind(story.changes, [], [story.theft("web", 5)])
  expect story.ids(effects.restored) == "phone" and story.ids(effects.exposed) == "password phone"
}

test "a number that the intruder presented isn't pointed out once the customer has added it again" {
  var story = enrolled()
  story.add("laptop", :device, ["web", "phone"])
  story.add("new-sim", :phone, ["passport"], name: "phone")
  expect unwind(story.changes, [], [story.theft("web", 5)]).exposed == []
}

test "what a session was opened with is pointed out if it was stolen from the start" {
  story = enrolled()
  (second, shown, exposed) = each(
    (-100, "password phone", "password phone app"),
    (3, "password phone", "password phone app"),
    (4, "", ""),
  )
  theft = story.theft("web", second)
  effects = unwind(story.changes, [], [theft])
  expect story.ids(effects.exposed) == exposed
  expect story.ids(effects.removed) == "web" and effects.undone == []

  // Later reports go on pointing it out.
  expect story.ids(unwind(story.changes, [theft], [story.theft("app", 5)]).exposed) == shown
}

test "a number's theft exposes what added its earlier ids, and not what revoked them" {
  var story = enrolled()
  story.revoke("phone", ["app"])
  story.add("again", :phone, ["web"], name: "phone")
  (second, exposed) = each((2, "passport password"), (5, "web"), (7, ""))
  expect story.ids(unwind(story.changes, [], [story.theft("again", second)]).exposed) == exposed
}

test "an empty history comes to nothing" { expect unwind([], [], []).working == [] }

// This takes about a second. Comparing each proof with each theft would run past the time limit.
test "thousands of earlier thefts don't hold up the next report" {
  var story = enrolled(), known = List<Theft>()
  story.add("tablet", :device, List.filled(16, "web"))
  for number in 6..20_000 {
    credential = Credential { id: "d{number}", kind: :device, name: "d{number}", detail: none }
    story.changes.push(Change { ..story.changes[5], credential })
    known.push(Theft { number, credential, from: Moment.epoch() })
  }

  effects = unwind(story.changes, known, [story.theft("app", 5)])
  expect story.ids(effects.working) == "passport password phone web tablet"
}
