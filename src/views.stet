// What several routes show. These have their own types, so that a field that's added to a stored
// row isn't sent by accident.
import json { Json }
import ./credentials { Kind }
import ./history { Change }

pub data CredentialView is Json { id: Text, kind: Kind, detail: Text?, added_at: Moment }

pub fn credential_view(added: Change) -> CredentialView {
  credential = added.credential
  CredentialView {
    id: credential.id,
    kind: credential.kind,
    detail: credential.detail,
    added_at: added.at,
  }
}
