// A customer's history is the list of their changes, oldest first. A change's number is its
// position in that list, and a credential goes by the number of the change that added it.
import ./credentials { Credential }
import ./policy { Need }

pub data Change {
  at: Moment,
  credential: Credential,
  proofs: List<Int>,  // the credentials that were presented
  need: Need,         // what the policy asked for at the time
  recorded_by: Text,
}
