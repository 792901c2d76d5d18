// Builds a history for the tests that need no server. Change n is made at second n.
import ./credentials { Credential, Kind }
import ./history { Action, Change, Theft }
import ./policy { Policy, first_policy }
import ./unwinding { unwind }

pub data Story { changes: List<Change> = [], policy: Policy = first_policy }

fn Story.number(self, id: Str) -> Int {
  @changes.find_where(change => change.credential.id == id) else panic("no such credential")
}

fn Story.record(edit self, action: Action, credential: Credential, proofs: [Str]) {
  @changes.push(Change {
    at: Moment.from_seconds(@changes.size),
    action,
    credential,
    proofs: proofs.map(id => @number(id)),
    need: match action {
      :add => @policy.need_to_add(credential.kind)
      :revoke => @policy.need_to_revoke(credential.kind)
      :use_up => [[]]
    },
    recorded_by: "",
  })
}

pub fn Story.add(edit self, id: Str, kind: Kind, proofs: [Str], name: Str? = none) {
  @record(:add, Credential { id, kind, name: name else id, detail: none }, proofs)
}

pub fn Story.revoke(edit self, id: Str, proofs: [Str]) {
  credential = @changes[@number(id)].credential
  @record(:revoke, credential, proofs)
}

pub fn Story.theft(self, id: Str, second: Int) -> Theft {
  number = @number(id)
  Theft { number, credential: @changes[number].credential, from: Moment.from_seconds(second) }
}

pub fn Story.ids(self, numbers: [Int]) -> Text {
  numbers.map(number => copy @changes[number].credential.id).join(" ")
}

// Says what's removed and then what's restored, as in "a b / c".
pub fn Story.unwound(self, id: Str, second: Int, known: [Theft] = []) -> Text {
  effects = unwind(@changes, known, [@theft(id, second)])
  "{@ids(effects.removed)} / {@ids(effects.restored)}".trim()
}

// The next change is at second 5.
pub fn enrolled() -> Story {
  var story = Story {}
  story.add("passport", :identity_document, [])
  story.add("password", :password, ["passport"])
  story.add("phone", :phone, ["passport"])
  story.add("web", :session, ["password", "phone"])
  story.add("app", :session, ["password", "phone"])
  story
}
