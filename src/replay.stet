// Works out what a history comes to, given the thefts that have been reported.
import ./credentials { Kind, Thing }
import ./history { Change, Theft }
import ./meaning
import ./policy

// The times at which a proof with some credential may have come from the intruder.
pub type Taint = clean | since(Moment) | throughout

pub fn Taint.covers(self, at: Moment) -> Bool {
  self is :throughout or (self is :since(from) and from <= at)
}

fn Taint.with_theft(self, stolen_from: Moment?) -> Taint {
  if stolen_from is some(from) and not @covers(from) { :since(from) } else { self }
}

// For each change by number, whether it stands, whether it added a credential that works now, when
// that's a tainted proof, and from when it was stolen.
pub data Replay {
  stands: List<Bool>,
  works: List<Bool>,
  taints: List<Taint>,
  stolen_from: List<Moment?>,
}

pub fn replay(history: [Change], thefts: [Theft]) -> Replay {
  claim result.stands.size == history.size and result.works.size == history.size
  claim every n in 0..history.size { result.stands[n] == meaning.stands(history, thefts, n) }
  claim every n in 0..history.size { result.works[n] == meaning.works(history, thefts, n) }
  claim meaning.are_taints(result.taints, history, thefts)
  claim meaning.are_theft_times(result.stolen_from, history, thefts)

  stolen_from = find_theft_times(history, thefts)
  (stands, taints) = find_standing(history, thefts, stolen_from)
  works = find_working(history, thefts, stolen_from, stands)
  Replay { stands, works, taints, stolen_from }
}

// The thefts are grouped first, or each report would slow down all the later ones.
pub fn find_theft_times(history: [Change], thefts: [Theft]) -> List<Moment?> {
  claim meaning.are_theft_times(result, history, thefts)

  by_thing = thefts.group_by(theft => theft.credential.thing())
  var times = List<Moment?>()
  for number, change in history {
    invariant times.size == number
    invariant every n in 0..number { meaning.is_theft_time(times[n], history, thefts, n) }

    if by_thing.get(change.credential.thing()) is some(of_thing) {
      times.push(earliest_covering(of_thing, number))
    } else {
      times.push(none)
    }
  }

  times
}

// A theft also covers a contact's earlier ids, or a stolen number could be restored under one of
// those. It leaves later ones, so that a customer who gets their number back can add it again.
fn earliest_covering(of_thing: [Theft], number: Int) -> Moment? {
  claim every theft in of_thing {
    theft.number < number or (result is some(from) and from <= theft.from)
  }

  claim if result is some(from) {
    any theft in of_thing { number <= theft.number and theft.from == from }
  }

  copy try of_thing.filter_map(it => if number <= it.number { it.from } else { none }).min()
}

// A change comes after its proofs and the id that it confirms, so one pass follows every chain.
// Here and in `find_working`, `thefts` is only for the claims.
fn find_standing(
  history: [Change],
  thefts: [Theft],
  stolen_from: [Moment?],
) -> (List<Bool>, List<Taint>) {
  proved require meaning.are_theft_times(stolen_from, history, thefts)
  claim result.0.size == history.size
  claim every n in 0..history.size { result.0[n] == meaning.stands(history, thefts, n) }
  claim meaning.are_taints(result.1, history, thefts)

  var stands = List<Bool>(), taints = List<Taint>()
  for number, change in history {
    invariant stands.size == number and taints.size == number
    invariant every n in 0..number { stands[n] == meaning.stands(history, thefts, n) }
    invariant every n in 0..number { meaning.is_taint(taints[n], history, thefts, n) }

    var kinds = List<Kind>()
    for done, proof in change.proofs {
      invariant every kind: Kind {
        kinds.has(kind) == any p in change.proofs[..done] {
          0 <= p < number
            and history[p].credential.kind == kind
            and not meaning.is_tainted(history, thefts, p, change.at)
        }
      }

      if not taints[proof].covers(change.at) { kinds.push(history[proof].credential.kind) }
    }

    is_standing = policy.is_enough(change.need, kinds)
    inherited: Taint = if is_standing {
      :clean
    } else if change.confirms is some(older) {
      taints[older]
    } else {
      :throughout
    }

    stands.push(is_standing)
    taints.push(inherited.with_theft(stolen_from[number]))
  }

  (stands, taints)
}

// Goes from the newest change back, so that it has seen whatever ended a credential.
fn find_working(
  history: [Change],
  thefts: [Theft],
  stolen_from: [Moment?],
  stands: [Bool],
) -> List<Bool> {
  proved require meaning.are_theft_times(stolen_from, history, thefts)
  proved require stands.size == history.size
  proved require every n in 0..history.size { stands[n] == meaning.stands(history, thefts, n) }
  claim result.size == history.size
  claim every n in 0..history.size { result[n] == meaning.works(history, thefts, n) }

  var works = List.filled(history.size, false)
  var displaced = Set<Kind>(), revoked = Set<Thing>(), signed_out = Set<Int>()
  for number, change in reverse history {
    invariant every n in number..history.size { works[n] == meaning.works(history, thefts, n) }
    invariant every k: Kind {
      displaced.has(k)
        == (k.is_single and any m in number..history.size {
          stands[m] and history[m].action is :add and history[m].credential.kind == k
        })
    }

    invariant every t: Thing {
      revoked.has(t) == any m in number..history.size {
        stands[m] and history[m].action is not :add and history[m].credential.thing() == t
      }
    }

    invariant every n: Int {
      signed_out.has(n) == any m in number..history.size { history[m].ended_sessions.has(n) }
    }

    // No report brings a session back, so these count even if the change is undone.
    is_signed_out = signed_out.has(number)
    signed_out.extend(change.ended_sessions)
    if not stands[number] { continue }
    (kind, thing) = (change.credential.kind, change.credential.thing())
    match change.action {
      :add => {
        has_ended = displaced.has(kind) or revoked.has(thing) or is_signed_out
        works[number] = not has_ended and stolen_from[number] is none
        if kind.is_single { displaced.add(kind) }
      }
      :revoke | :use_up => revoked.add(thing)
    }
  }

  works
}
