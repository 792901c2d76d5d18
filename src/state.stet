// The stored data, and the rules that every change to it has to pass.
import error
import server/saved_state { Tx }
import server/store
import ./access
import ./contact_names
import ./credentials { Credential, Id, Kind }
import ./history { Action, Change, Theft }
import ./policy { Need, Policy, first_policy }
import ./stored
import ./unwinding { Outcome }
import ./validity

// A report of theft, and what it did when it was made.
pub data Report { at: Moment, reported_by: Text, thefts: List<Theft>, outcome: Outcome }

pub type HoldAction = hold | release

// An entry in the record of holds. `ids` is none for all.
pub data HoldEntry { at: Moment, recorded_by: Text, action: HoldAction, ids: List<Id>? }

pub type State {
  // Each customer's history, by customer and number.
  pub changes: store.Table<(Text, Int), Change, store.InMemory, ChangeIndexes> = store.Table(),

  // Each customer's reports, in order.
  pub reports: store.Table<(Text, Int), Report> = store.Table(),

  // The numbers of the credentials that work. It follows from the tables above, and is kept
  // so that a sign-in doesn't have to replay them.
  pub working: store.Table<ThingKey, Int> = store.Table(),

  // What's on hold, whether or not it works. All of a contact's ids have the same key.
  pub on_hold: store.Table<ThingKey, ()> = store.Table(),

  // Each customer's record of holds and releases, in order.
  pub holds: store.Table<(Text, Int), HoldEntry> = store.Table(),

  pub policy: Policy = first_policy,
}

// `working` keeps the name that it was first saved under, before there were holds.
pub State is store.Tables { working as "active" }

pub const database = saved_state.Database<State>.new()

pub data ChangeIndexes {
  added: store.Index<(Text, Text)>,    // the change that added a credential, by customer and id
  used_up: store.Index<(Text, Text)>,  // the change that used up a sheet, by customer and id
  uncounted: store.Index<Text>,        // the ends of sessions and used-up sheets, by customer

  // The additions of contacts, for finding the name that one is stored under.
  contacts: store.Index<contact_names.IndexKey>,
}

pub ChangeIndexes is store.Indexes<(Text, Int), Change> {
  fn add_keys(edit self, key: (Text, Int), change: Change) {
    if change.action is :add { @added.add_unique((key.0, change.credential.id)) }
    if change.action is :use_up { @used_up.add_unique((key.0, change.credential.id)) }
    if (change.action, change.credential.kind) is (:revoke, :session) | (:use_up, _) {
      @uncounted.add(key.0)
    }

    if change.action is :add
        and contact_names.index_key(key.0, change.credential) is some(contact) {
      @contacts.add(contact)
    }
  }
}

// A customer, and the kind and the name of a thing of theirs.
pub type ThingKey = (Text, Text, Text)

pub fn thing_key(customer: Str, credential: Credential) -> ThingKey {
  thing = credential.thing()
  (customer, thing.kind.name, thing.name)
}

pub fn State.check_customer(self, customer: Str) {
  if not @changes.has((customer, 0)) {
    fail error.new(404, "No identity document is recorded for them.", code: "unknown_customer")
  }
}

pub fn State.change(self, customer: Str, number: Int) -> Change {
  @changes.get((customer, number)) else panic("changes are never removed")
}

pub fn State.history(self, customer: Str) -> List<Change> {
  claim result == stored.history(@changes, customer)

  var history = List<Change>()
  for row in @changes.all().under(customer) {
    invariant every n in 0..history.size { @changes.row((customer, n)) == history[n] }
    invariant history.size + _rest.rows_left().size() == @changes.count_in(:under(customer))

    if row.key().1 != history.size { panic("changes are numbered without gaps") }
    history.push(row.value())
  }

  history
}

pub fn State.thefts(self, customer: Str) -> List<Theft> {
  claim result == stored.thefts(@reports, customer)

  var thefts = List<Theft>()
  for number in 0..@reports.count_under(customer) {
    invariant thefts == stored.first_thefts(@reports, customer, number)

    report = @reports.get((customer, number)) else panic("reports are never removed")
    thefts.append(report.thefts)
  }

  thefts
}

// Returns its number too.
pub fn State.find_credential(self, customer: Str, id: Str) -> (Int, Credential)? {
  claim if result is some((number, credential)) {
    credential.id == id and stored.is_added(@changes, customer, number, credential)
  }

  // No other credential of theirs has this id.
  claim every n: Int {
    if @changes.row((customer, n)) is some(added)
        and added.action is :add
        and added.credential.id == id {
      result is some((number, _)) and number == n
    }
  }

  ((_, number), change) = try @changes.find(it => it.added, (customer, id))
  (number, change.credential)
}

// The same for the id at this place in one of a request's lists, which is refused if it's unknown.
// It takes one id, so that a caller can refuse that for its own reasons before it goes to the next.
pub fn State.known_credential(
  self,
  customer: Str,
  id: Str,
  list: Literal,
  at: Int,
) -> (Int, Credential) {
  @find_credential(customer, id) else fail error.new(
    422,
    "{list}[{at}] isn't one of the customer's.",
    code: "unknown_credential",
  )
}

pub fn State.is_on_hold(self, customer: Str, credential: Credential) -> Bool {
  claim result == stored.is_on_hold(@on_hold, customer, credential)

  @on_hold.has(thing_key(customer, credential))
}

// A credential works if the history and the reports say so, whatever is on hold. One that works is
// held if it's on hold, and otherwise it's active. Only an active one can be used.
pub type Status = active | held | not_working

pub fn State.status(self, customer: Str, number: Int, credential: Credential) -> Status {
  claim if validity.is_valid(self) and stored.is_added(@changes, customer, number, credential) {
    (result is :active) == stored.is_active(self, customer, number)
      and (result is :held) == stored.is_held(self, customer, number)
  }

  prove if validity.is_valid(self) {
    validity.is_valid_for(@changes, @reports, @working, customer)
  }

  key = thing_key(customer, credential)
  if @working.get(key) != number { return :not_working }
  if @on_hold.has(key) { :held } else { :active }
}

pub fn State.active_numbers(self, customer: Str) -> List<Int> {
  claim if validity.is_valid(self) {
    every n: Int { result.has(n) == stored.is_active(self, customer, n) }
  }

  @working_numbers(customer, is_held: false)
}

pub fn State.held_numbers(self, customer: Str) -> List<Int> {
  claim if validity.is_valid(self) {
    every n: Int { result.has(n) == stored.is_held(self, customer, n) }
  }

  @working_numbers(customer, is_held: true)
}

fn State.working_numbers(self, customer: Str, is_held: Bool) -> List<Int> {
  claim if validity.is_valid(self) {
    every n: Int {
      result.has(n)
        == (stored.works(self, customer, n) and stored.is_held(self, customer, n) == is_held)
    }
  }

  rows = @working.all().under(customer).to_list()
  var numbers = List<Int>()
  for done, (key, number) in rows {
    invariant every n: Int {
      numbers.has(n) == any i in 0..done {
        rows[i].1 == n and (@on_hold.row(rows[i].0) is not none) == is_held
      }
    }

    if @on_hold.has(key) == is_held { numbers.push(number) }
  }

  prove if validity.is_valid(self) {
    every n: Int {
      numbers.has(n)
        == (stored.works(self, customer, n) and stored.is_held(self, customer, n) == is_held)
    }
  } by {
    prove validity.is_valid_for(@changes, @reports, @working, customer)
    prove every i in 0..rows.size {
      stored.works(self, customer, rows[i].1)
        and stored.is_held(self, customer, rows[i].1) == (@on_hold.row(rows[i].0) is not none)
    }

    prove every n: Int {
      if stored.works(self, customer, n) {
        any i in 0..rows.size { rows[i].1 == n }
      }
    }
  }

  numbers.sorted()
}

// Each change is later than the customer's last, even if the clock has been set back. So a theft
// time cuts a history in one place, and can fall between any two changes.
pub fn State.next_time(self, customer: Str, now: Moment) -> Moment {
  last = @changes.get((customer, @changes.count_under(customer) - 1)) else return now
  max(now, last.at + 1ms)
}

pub State is saved_state.Stored {
  fn rules(before: State, after: State, edit tx: Tx) {
    // A new table won't compile until it's listed here.
    State { changes, reports, working: _, on_hold, holds, policy: _ } = after

    only_added = changes.all_old_rows(before.changes, _ => false)
    kept_only_added = tx.keeps_rule("a recorded change is never edited or removed", only_added)
    proved require kept_only_added

    in_order = changes.all_changes(before.changes, ((customer, number), _, new) => {
      change = new else return true
      follows_last =
        number == 0 or (changes.get((customer, number - 1)) is some(last) and last.at < change.at)
      follows_last and change.proofs.all(proof => 0 <= proof < number)
    })

    tx.guard_rule("a change comes after the last one, and after its proofs", in_order)

    is_current = changes.all_new_values(before.changes, change => change.at, at => at >= tx.now)
    kept_is_current = tx.keeps_rule("a change is never backdated", is_current)
    proved require kept_is_current

    follows_policy = changes.all_changes(before.changes, (_, _, new) => {
      change = new else return true
      change.need == asked_by(before.policy, change.action, change.credential.kind)
    })

    kept_follows_policy = tx.keeps_rule("a change needs what the policy asks of it", follows_policy)
    proved require kept_follows_policy

    is_staff = tx.role >= access.staff_role
    kept_policy =
      tx.keeps_rule("only staff set the policy", is_staff or after.policy == before.policy)
    proved require kept_policy

    in_person = is_staff or changes.all_changes(before.changes, (_, _, new) => {
      new?.credential.kind != :identity_document
    })

    kept_in_person = tx.keeps_rule("only staff add or revoke an identity document", in_person)
    proved require kept_in_person

    only_filed = reports.all_changes(before.reports, (_, was, _) => is_staff and was is none)
    kept_only_filed = tx.keeps_rule(
      "only staff report a theft, and a report is never edited or removed",
      only_filed,
    )
    proved require kept_only_filed

    only_staff_hold = is_staff or on_hold.all_changes(before.on_hold, (_, _, _) => false)
    kept_only_staff_hold = tx.keeps_rule("only staff hold or release", only_staff_hold)
    proved require kept_only_staff_hold

    no_document = on_hold.all_changes(before.on_hold, ((_, kind, _), _, new) => {
      new is none or kind != Kind.identity_document.name
    })

    kept_no_document = tx.keeps_rule("an identity document is never put on hold", no_document)
    proved require kept_no_document

    only_entered = holds.all_changes(before.holds, (_, was, _) => is_staff and was is none)
    kept_only_entered = tx.keeps_rule(
      "only staff add to the record of holds, and an entry is never edited or removed",
      only_entered,
    )
    proved require kept_only_entered

    // `read` saves copying a long entry for each credential in it.
    is_entered = on_hold.all_changes(before.on_hold, ((customer, _, _), _, new) => {
      action = holds.read((customer, before.holds.count_under(customer)), entry => entry.action)
      action == if new is none { HoldAction.release } else { HoldAction.hold }
    })

    kept_is_entered =
      tx.keeps_rule("a hold begins or ends only with an entry that says so", is_entered)
    proved require kept_is_entered

    // Nothing tests this as the server runs, since it would take a replay for each write.
    if not tx.skips_proof {
      proved require if validity.is_valid(before) { validity.is_valid(after) }
    }
  }
}

// The line of the policy that a change is judged by. This doesn't call `need_to_add` or
// `need_to_revoke`, or a slip in one of those would change the rule too.
fn asked_by(policy: Policy, action: Action, kind: Kind) -> Need {
  match (action, kind) {
    (_, :identity_document) | (:revoke, :session) | (:use_up, :recovery_codes) => [[]]
    (:revoke | :use_up, _) => policy.revoke
    (:add, :session) => policy.sign_in
    (:add, :password) => policy.add_password
    (:add, :phone) => policy.add_phone
    (:add, :email) => policy.add_email
    (:add, :address) => policy.add_address
    (:add, :recovery_codes) => policy.add_recovery_codes
    (:add, :device) => policy.add_device
  }
}
