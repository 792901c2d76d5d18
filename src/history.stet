// A customer's history is the list of their changes, oldest first. A change's number is its
// position in that list, and a credential goes by the number of the change that added it.
import ./credentials { Credential }
import ./policy { Need }

// A revocation is of the thing itself, so it also covers a contact's earlier ids. `use_up` is
// the revocation of a sheet that has no codes left.
pub type Action = add | revoke | use_up

pub data Change {
  at: Moment,
  action: Action,
  credential: Credential,
  proofs: List<Int>,  // the credentials that were presented
  need: Need,         // what the policy asked for at the time
  recorded_by: Text,

  // The id under which an added contact worked at the time. This is stored, since finding it
  // again would give another answer after a report.
  confirms: Int? = none,

  // The sessions that a device's revocation ended, in order. They stay ended even if it's undone.
  ended_sessions: List<Int> = [],
}

// Says that the credential with this number was in an intruder's hands from this time on.
pub data Theft { number: Int, credential: Credential, from: Moment }
