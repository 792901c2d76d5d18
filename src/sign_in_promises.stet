// What staff can rely on in the ways to sign in. The spec functions call none of the code that they
// judge.
part of sign_in

spec fn is_open(kinds: [Kind], at_hand: [Credential]) -> Bool {
  every kind in kinds {
    any credential in at_hand { credential.kind == kind }
  }
}

// The step lists each credential of its kind that's at hand, and no other.
spec fn is_step(step: Step, kind: Kind, at_hand: [Credential]) -> Bool {
  step.kind == kind and every id: Text {
    step.any_of.has(id)
      == any credential in at_hand { credential.kind == kind and credential.id == id }
  }
}

spec fn reach(kinds: [Kind], at_hand: [Credential]) -> Reach {
  needs_roaming = kinds.has(:phone) and any credential in at_hand {
    credential.kind is :phone and credential.name.starts_with("+380")
  }

  if kinds.has(:identity_document) {
    :at_a_branch
  } else if needs_roaming {
    :with_roaming
  } else {
    :anywhere
  }
}

spec fn is_way(way: Way, kinds: [Kind], at_hand: [Credential]) -> Bool {
  is_open(kinds, at_hand)
    and way.reach == reach(kinds, at_hand)
    and way.steps.size == kinds.size
    and every at in 0..kinds.size { is_step(way.steps[at], kinds[at], at_hand) }
}

spec fn best_of(ways: [Way]) -> Reach? {
  if ways.any(way => way.reach is :anywhere) { return :anywhere }
  if ways.any(way => way.reach is :with_roaming) { return :with_roaming }
  if ways.size > 0 { :at_a_branch } else { none }
}

// Each way that's listed is one of the policy's, and none that's open to the customer is left out.
pub spec fn are_prospects(found: Prospects, need: [List<Kind>], at_hand: [Credential]) -> Bool {
  (every way in found.ways {
    any kinds in need { is_way(way, kinds, at_hand) }
  })
    and (every kinds in need {
      not is_open(kinds, at_hand) or any way in found.ways { is_way(way, kinds, at_hand) }
    })
    and found.best_reach == best_of(found.ways)
}

// Staff are told that the customer is locked out just if all that they have wouldn't be enough.
pub proof fn locked_out_means_refused(need: Need, at_hand: [Credential]) {
  claim (prospects(need, at_hand).best_reach is none)
    == not policy.is_enough(need, at_hand.map(credential => credential.kind))
}

// A customer who's told that they can sign in from anywhere has a way that needs neither a branch
// nor a Ukrainian number.
pub proof fn anywhere_works_abroad(need: Need, at_hand: [Credential]) {
  require prospects(need, at_hand).best_reach == :anywhere

  claim any kinds in need {
    every kind in kinds {
      kind is not :identity_document and any credential in at_hand {
        credential.kind == kind and not (kind is :phone and credential.name.starts_with("+380"))
      }
    }
  }
}
