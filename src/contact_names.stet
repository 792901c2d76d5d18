// Picks the name under which a contact is stored.
//
// Older builds compared contacts in other ways, so a stored name may not be the one that
// `Credential.new` gives today. No row is rewritten for that. A contact that's added again takes
// the name that it's already stored under, so all other code just compares stored names.
import sha256 { sha256 }
import ./credentials { Credential }
import ./state { State, thing_key }

// Older builds may have stored one contact under several names. One that's on hold then comes
// first, then one that works, and then the latest. Anything else keeps its own name.
pub fn name_to_store(state: State, customer: Str, credential: Credential) -> Text {
  claim may_be_named(state, customer, credential, result)

  same = same_contacts(state, customer, credential)
  (_, chosen) = same.max_by(((number, it)) => {
    (state.is_on_hold(customer, it), state.working.has(thing_key(customer, it)), number)
  }) else return credential.name

  chosen.name
}

// The name is the credential's own, or one that the customer has the same contact stored under.
pub spec fn may_be_named(state: State, customer: Str, credential: Credential, name: Str) -> Bool {
  name == credential.name or any n: Int {
    state.changes.row((customer, n)) is some(earlier)
      and earlier.credential.name == name
      and is_same_contact_today(earlier.credential, credential)
  }
}

// The name that a contact would be given now, or none for any other credential.
fn name_today(credential: Credential) -> Text? {
  if credential.kind is not :phone | :email | :address { return none }
  Credential(credential.id, credential.kind, credential.detail)?.name
}

fn is_same_contact_today(a: Credential, b: Credential) -> Bool {
  a.kind == b.kind and name_today(a) is some(name) and name_today(b) == name
}

// ## The index of contacts

// A name's hash, which stands for it in the index so that a long address isn't kept three times.
type Digest = [u8; 32]

// A customer, and a contact's kind, its name today and its stored name. The store builds the index
// at each start, so it follows any change in how contacts are compared.
pub type IndexKey = (Text, Text, Digest, Digest)

// Returns none for a credential that isn't a contact.
pub fn index_key(customer: Str, credential: Credential) -> IndexKey? {
  today = try name_today(credential)
  (customer, credential.kind.name, sha256(today), sha256(credential.name))
}

// Finds the stored contacts that are the same as this one by today's way of comparing them. Returns
// just the last addition under each stored name, with its number.
fn same_contacts(state: State, customer: Str, contact: Credential) -> List<(Int, Credential)> {
  claim every (number, other) in result {
    state.changes.row((customer, number)) is some(change)
      and change.credential == other
      and is_same_contact_today(other, contact)
  }

  // This contact's entries are in order of stored name, and then of number. There may be a flood of
  // them under one name, so this doesn't visit them all. It takes the last entry, which is the last
  // addition under its name, and keeps that entry's key as `seen`. All of a name's entries have the
  // same key, so the last one before `seen` is the last addition under another name. At first
  // `seen` is none, which leaves out nothing.
  today = sha256(name_today(contact) else return [])
  var found = List<(Int, Credential)>(), seen: IndexKey? = none
  loop {
    rows = state.changes.all_by(it => it.contacts).under((customer, contact.kind.name, today))
    [(_, number)] = rows.before(seen).reversed().limit(1).keys() else return found
    other = state.change(customer, number).credential
    if not is_same_contact_today(other, contact) { panic("the index gave another contact") }
    seen = (customer, contact.kind.name, today, sha256(other.name))
    found.push((number, other))
  }
}
