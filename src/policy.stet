// Which proofs are enough for a change.
import json { Json }
import ./credentials { Kind }

// What one change needs: a proof of every kind in any one of these lists. More proofs are never
// worse than fewer, which is why an earlier theft time can't remove fewer credentials.
pub type Need = List<List<Kind>>

pub fn is_enough(need: Need, kinds: [Kind]) -> Bool {
  need.any(way => way.all(kind => kinds.has(kind)))
}

// An empty way would let a change stand with no proofs, so that no theft could undo it.
pub type Ways = Need
  where 1 <= it.size <= 16 and it.all(way => is_way(way)),
    "must be 1 to 16 lists, each of one or more different kinds of proof"

fn is_way(kinds: [Kind]) -> Bool {
  not kinds.is_empty() and kinds.all(kind => kind.is_proof) and Set.of(kinds).size == kinds.size
}

pub data Policy is Json {
  sign_in: Ways,
  add_password: Ways,
  add_phone: Ways,
  add_email: Ways,
  add_address: Ways,
  add_recovery_codes: Ways,
  add_device: Ways,
  revoke: Ways,
}

const signed_in_or_in_person: Ways = [[:session], [:identity_document]]

pub const first_policy = Policy {
  sign_in: [[:device], [:password, :phone], [:password, :recovery_codes], [:identity_document]],
  add_password: [
    [:session, :password],
    [:phone, :email],
    [:phone, :recovery_codes],
    [:identity_document],
  ],
  add_phone: signed_in_or_in_person,
  add_email: signed_in_or_in_person,
  add_address: signed_in_or_in_person,
  add_recovery_codes: signed_in_or_in_person,
  add_device: signed_in_or_in_person,
  revoke: signed_in_or_in_person,
}

pub const no_proof: Need = [[]]

// An identity document needs no proof, because staff have checked it with its holder.
pub fn Policy.need_to_add(self, kind: Kind) -> Need {
  claim kind is :identity_document or every way in result { way.size > 0 }

  match kind {
    :identity_document => no_proof
    :password => @add_password
    :phone => @add_phone
    :email => @add_email
    :address => @add_address
    :recovery_codes => @add_recovery_codes
    :device => @add_device
    :session => @sign_in
  }
}

// Ending a session needs no proof, so no theft can undo it and bring the session back.
pub fn Policy.need_to_revoke(self, kind: Kind) -> Need {
  claim if kind is :session {
    any way in result { way.size == 0 }
  }

  if kind is :session | :identity_document { no_proof } else { @revoke }
}
