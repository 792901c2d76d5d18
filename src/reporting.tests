// Runs generated stories through the stored state, and compares what's left with a plain model. The
// model lives each story again from the start, as if the bank had always known about the thefts.
import random
import ./access
import ./credentials { Credential, Kind }
import ./policy { Policy, Ways }
import ./recording

// `thing` is a contact's number or address, or any other credential's id.
data Item { id: Text, kind: Kind, thing: Text }

data Event {
  second: Int,
  is_addition: Bool,
  item: Item,
  proofs: List<Item>,
  ways: List<List<Kind>>,
}

type Model { items: List<Item> = [], events: List<Event> = [], stolen: List<(Text, Int)> = [] }

// Marks the item, and the same contact under any earlier id.
fn Model.steal(edit self, item: Item, second: Int) {
  for other in @items {
    if other.kind == item.kind and other.thing == item.thing { @stolen.push((other.id, second)) }
    if other == item { return }
  }
}

fn Model.working(self) -> List<Item> {
  var working = List<Item>()
  for event in @events {
    trusted = event.proofs.filter(proof => {
      working.has(proof)
        and not @stolen.any(((id, from)) => id == proof.id and from <= event.second)
    })

    if not event.ways.any(way => way.all(kind => trusted.any(proof => proof.kind == kind))) {
      continue
    }

    item = event.item
    if event.is_addition {
      has_many = item.kind is :device | :session | :identity_document
      working.retain(other => has_many or other.kind != item.kind)
      working.push(item)
    } else {
      working.retain(other => other.kind != item.kind or other.thing != item.thing)
    }
  }

  working.filter(item => not @stolen.any(((id, _)) => id == item.id))
}

const lax: Ways = [[:session], [:device], [:phone], [:identity_document]]
const strict: Ways = [[:session, :phone], [:password, :device], [:identity_document]]

fn policy_of(ways: Ways) -> Policy {
  Policy {
    sign_in: ways,
    add_password: ways,
    add_phone: ways,
    add_email: ways,
    add_address: ways,
    add_recovery_codes: ways,
    add_device: ways,
    revoke: ways,
  }
}

// There are only two phone numbers, so that one is often added again.
fn new_item(edit rng: random.Rng, second: Int) -> Item {
  kinds: List<Kind> = [:phone, :phone, :session, :session, :device, :password, :identity_document]
  kind = if second == 0 { :identity_document } else { kinds[rng.below(kinds.size)] }
  id = "c{second}"
  Item { id, kind, thing: if kind is :phone { "+38067000000{rng.below(2)}" } else { copy id } }
}

// Tries one addition or revocation, which has to be accepted just if its proofs are enough.
fn try_change(edit state: State, edit model: Model, edit rng: random.Rng, tx: Tx, second: Int) {
  working = model.working()
  var proofs = List<Item>()
  for _ in 0..=rng.below(3) {
    if not working.is_empty() { proofs.push(working[rng.below(working.size)]) }
  }

  is_addition = second == 0 or rng.below(4) > 0
  item = if is_addition {
    new_item(edit rng, second)
  } else {
    copy model.items[rng.below(model.items.size)]
  }

  is_free = item.kind is :identity_document or (item.kind is :session and not is_addition)
  ways: List<List<Kind>> = if is_free { [[]] } else if rng.below(3) == 0 { strict } else { lax }
  state.policy = policy_of(Ways.of(ways) else lax)

  ids = proofs.map(proof => Id(proof.id))
  credential = Credential { id: item.id, kind: item.kind, name: item.thing, detail: none }
  is_accepted = {
    if is_addition {
      _ = recording.add(edit state, tx, "olena", credential, ids)
    } else {
      _ = recording.revoke(edit state, tx, "olena", item.id, ids)
    }

    true
  } catch _ {
    false
  }

  expect is_accepted == ways.any(way => way.all(kind => proofs.any(proof => proof.kind == kind)))
  if not is_accepted { return }
  if is_addition { model.items.push(item) }
  model.events.push(Event { second, is_addition, item, proofs, ways })
}

test "the active credentials are always those that the model is left with" (seed: u64) {
  var state = State {}, model = Model {}, rng = random.new(seed)
  for second in 0..60 {
    tx = saved_state.fake_tx("iryna", Moment.from_seconds(second), access.staff_role)
    if second > 10 and rng.below(10) == 0 {
      item = copy model.items[rng.below(model.items.size)]
      from = rng.below(second + 1)
      _ = report(edit state, tx, "olena", [item.id], Moment.from_seconds(from))
      model.steal(item, from)
    } else {
      try_change(edit state, edit model, edit rng, tx, second)
    }

    numbers = state.active.all().values().sorted()
    active = numbers.map(number => state.change("olena", number).credential.id)
    expect active.join(" ") == model.working().map(item => copy item.id).join(" ")
  }
}
