// How a customer could sign in with the credentials that they have, at home or abroad.
part sign_in_promises

import json { Json }
import ./credentials { Credential, Kind }
import ./meaning
import ./policy { Need }

// Where a way to sign in can be used, from best to worst.
pub type Reach = anywhere | with_roaming | at_a_branch

// One proof in a way to sign in. Any of the credentials with these ids will do.
pub data Step is Json { kind: Kind, any_of: List<Text> }
pub data Way is Json { steps: List<Step>, reach: Reach }

// `best_reach` is none if the customer is locked out.
pub data Prospects { ways: List<Way>, best_reach: Reach? }
pub Prospects is Json { writes_null = true }

// A phone that's out of reach is so under any of its ids.
pub fn within_reach(take active: List<Credential>, missing: [Credential]) -> List<Credential> {
  claim every credential: Credential {
    result.has(credential)
      == ((old active).has(credential)
        and every other in missing { not meaning.is_same_thing(other, credential) })
  }

  active.retain(credential => not missing.any(other => other.thing() == credential.thing()))
  active
}

// `need` is what the policy asks of a sign-in.
pub fn prospects(need: [List<Kind>], at_hand: [Credential]) -> Prospects {
  claim are_prospects(result, need, at_hand)

  ways = need.filter_map(kinds => way_with(kinds, at_hand))
  Prospects {
    best_reach: Reach.all.first_where(reach => ways.any(way => way.reach == reach)),
    ways,
  }
}

fn way_with(kinds: [Kind], at_hand: [Credential]) -> Way? {
  claim if result is some(way) { is_way(way, kinds, at_hand) } else { not is_open(kinds, at_hand) }

  if not kinds.all(kind => at_hand.any(credential => credential.kind == kind)) { return none }
  steps = kinds.map(kind => Step {
    kind,
    any_of: at_hand.filter(it => it.kind == kind).map(it => copy it.id),
  })

  Way { steps, reach: reach_of(kinds, at_hand) }
}

// A text to a Ukrainian number only reaches a customer abroad if their SIM is roaming.
fn reach_of(kinds: [Kind], at_hand: [Credential]) -> Reach {
  if kinds.has(:identity_document) { return :at_a_branch }
  is_ukrainian = at_hand.any(it => it.kind is :phone and it.name.starts_with("+380"))
  if kinds.has(:phone) and is_ukrainian { :with_roaming } else { :anywhere }
}
