// What a new report of theft does to a customer's credentials.
import ./exposure
import ./history { Change, Theft }
import ./meaning
import ./replay { find_theft_times, replay }

// What a report does, whatever is on hold. Each list has numbers, in order.
pub data Effects {
  undone: List<Int>,    // changes that stood, and no longer do
  removed: List<Int>,   // credentials that worked, and no longer do
  restored: List<Int>,  // credentials that work again
  working: List<Int>,   // all that work afterwards
  exposed: List<Int>,   // those of them that are exposed, by the rules in exposure.stet
}

// The same as it's saved and sent, with `working` split into `active` and `held`.
pub data Outcome {
  undone: List<Int>,
  removed: List<Int>,
  restored: List<Int>,
  active: List<Int>,
  held: List<Int> = [],
  exposed: List<Int>,
}

// `reporting.checked_outcome` claims what each list has.
pub fn unwind(history: [Change], known: [Theft], reported: [Theft]) -> Effects {
  thefts = known + reported
  (before, after) = (replay(history, known), replay(history, thefts))
  restored = numbers_where(history.size, n => after.works[n] and not before.works[n])
  is_exposed = exposure.find_exposed(history, known, reported, after, Set.of(restored))
  Effects {
    undone: numbers_where(history.size, n => before.stands[n] and not after.stands[n]),
    removed: numbers_where(history.size, n => before.works[n] and not after.works[n]),
    restored,
    working: numbers_where(history.size, n => after.works[n]),
    exposed: numbers_where(history.size, n => after.works[n] and is_exposed[n]),
  }
}

// Finds an id that a stolen contact was given before its theft, and that the report doesn't cover.
pub fn find_missed_id(history: [Change], known: [Theft], reported: [Theft]) -> Int? {
  claim (result is none) == meaning.covers_every_id(history, known, reported)

  stolen_from = find_theft_times(history, reported)
  var missed = List<Int>()
  for number, change in history {
    invariant every n: Int {
      missed.has(n)
        == (0 <= n < number
          and meaning.is_id_before_theft(history[n], reported)
          and not meaning.was_stolen(history, reported, n))
    }

    if is_id_before_theft(change, reported) and stolen_from[number] is none { missed.push(number) }
  }

  if missed.is_empty() { return none }
  stands = replay(history, known).stands
  copy try missed.last_where(n => stands[n])
}

fn is_id_before_theft(change: Change, thefts: [Theft]) -> Bool {
  change.action is :add
    and thefts.any(it => change.at < it.from and it.credential.thing() == change.credential.thing())
}

fn numbers_where(size: Size, is_wanted: pure fn(Int) -> Bool) -> List<Int> {
  claim every n: Int { result.has(n) == (0 <= n < size and is_wanted(n)) }

  var numbers = List<Int>()
  for number in 0..size {
    if is_wanted(number) { numbers.push(number) }
  }

  numbers
}
