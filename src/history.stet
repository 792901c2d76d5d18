// A customer's history is the list of their changes, oldest first. A change's number is its
// position in that list, and a credential goes by the number of the change that added it.
import ./credentials { Credential }

pub data Change { at: Moment, credential: Credential, recorded_by: Text }
