// A plain model of one customer's account, and random steps to take in it. The model lives each
// story again from the start, as if the bank had always known about the thefts. It calls none of
// the code that it checks.
import json
import random
import ./credentials { Kind }
import ./policy { Policy, Ways }
import ./sign_in { Prospects, Reach, Way }

// `name` is a contact's number or address, or any other credential's id.
pub data Item { id: Text, kind: Kind, name: Text }

fn Item.is_same_thing(self, other: Item) -> Bool { @kind == other.kind and @name == other.name }

const ukrainian_number = "+380671234567"

pub fn ids_of(items: [Item]) -> Text { items.map(item => copy item.id).join(" ") }

// An addition or a revocation that someone asks for.
pub data Attempt { is_addition: Bool, item: Item, proofs: List<Item>, is_used_up: Bool }

pub data Event { at: Moment, attempt: Attempt, ways: List<List<Kind>>, ended_sessions: List<Item> }

pub type Account {
  pub readonly customer: Text,
  items: List<Item> = [],
  pub readonly events: List<Event> = [],
  stolen: List<(Text, Moment)> = [],
  confirmed: Map<Item, Item> = Map(),  // for a contact's new id, the one that it confirmed
  on_hold: List<Item> = [],
  pub readonly entries: List<Text> = [],  // the record of holds, as `scenes.record` gives it
}

// One name begins with the other, and both customers draw on the same ids and contacts, so that
// it shows if their rows are mixed up.
pub fn two_accounts() -> List<Account> {
  [Account { customer: "ole" }, Account { customer: "olena" }]
}

pub fn Account.exists(self) -> Bool { not @items.is_empty() }

fn ways_for(policy: Policy, attempt: Attempt) -> List<List<Kind>> {
  if attempt.is_used_up { return [[]] }
  match (attempt.is_addition, attempt.item.kind) {
    (_, :identity_document) | (false, :session) => [[]]
    (false, _) => policy.revoke
    (true, :session) => policy.sign_in
    (true, :password) => policy.add_password
    (true, :phone) => policy.add_phone
    (true, :email) => policy.add_email
    (true, :address) => policy.add_address
    (true, :recovery_codes) => policy.add_recovery_codes
    (true, :device) => policy.add_device
  }
}

fn meets(ways: [List<Kind>], proofs: [Item]) -> Bool {
  ways.any(way => way.all(kind => proofs.any(proof => proof.kind == kind)))
}

pub fn Account.used_up(self) -> List<Item> {
  @events.filter(event => event.attempt.is_used_up).map(event => copy event.attempt.item)
}

pub fn Account.is_second_ending(self, attempt: Attempt) -> Bool {
  if attempt.is_used_up { return @used_up().has(attempt.item) }
  not attempt.is_addition and attempt.item.kind is :session and not @working().has(attempt.item)
}

pub fn Account.accepts(self, policy: Policy, attempt: Attempt) -> Bool {
  @is_in_order(policy, attempt) and not (attempt.is_addition and @is_on_hold(attempt.item))
}

// Whether nothing is wrong with the attempt, unless it adds something that's on hold.
pub fn Account.is_in_order(self, policy: Policy, attempt: Attempt) -> Bool {
  active = @active()
  not @is_second_ending(attempt)
    and (not attempt.is_used_up or attempt.item.kind is :recovery_codes)
    and attempt.proofs.all(proof => active.has(proof) and proof.kind is not :address)
    and meets(ways_for(policy, attempt), attempt.proofs)
}

pub fn Account.record(edit self, policy: Policy, attempt: Attempt, at: Moment) {
  item = attempt.item
  if attempt.is_addition {
    for other in @working() {
      if other.is_same_thing(item) { @confirmed[item] = other }
    }

    @items.push(item)
  }

  ended_sessions = @sessions_ended_by(attempt)
  @events.push(Event { at, attempt, ways: ways_for(policy, attempt), ended_sessions })
}

fn Account.sessions_ended_by(self, attempt: Attempt) -> List<Item> {
  if attempt.is_addition or attempt.item.kind is not :device { return [] }
  opened = @events.filter(it => it.attempt.is_addition and it.attempt.proofs.has(attempt.item))
  @working().filter(item => item.kind is :session and opened.any(it => it.attempt.item == item))
}

// Marks each item, and the same contact under any earlier id.
fn Account.steal(edit self, items: [Item], from: Moment) {
  for item in items {
    for other in @with_earlier_ids(item) { @stolen.push((other.id, from)) }
  }
}

// Whether a stolen contact was validly added before this time, under an id that isn't covered.
pub fn Account.has_old_id(self, stolen: [Item], from: Moment) -> Bool {
  (covered, undone) = (stolen.flat_map(item => @with_earlier_ids(item)), @relived().undone)
  for number, event in @events {
    Attempt { is_addition, item, .. } = event.attempt
    if not is_addition or event.at >= from or undone.has(number) or covered.has(item) { continue }
    if stolen.any(other => other.is_same_thing(item)) { return true }
  }

  false
}

fn Account.with_earlier_ids(self, item: Item) -> List<Item> {
  at = @items.find(item) else panic("it isn't one of the customer's")
  @items[..=at].filter(other => other.is_same_thing(item))
}

// `exposed` has just what the intruder presented and what was opened with a stolen device. `undone`
// has the numbers of the events that wouldn't have been accepted, and `tainted` each event's proofs
// that didn't count.
pub data Relived {
  working: List<Item>,
  exposed: List<Item>,
  undone: List<Int>,
  tainted: List<List<Item>>,
}

pub fn Account.relived(self) -> Relived {
  var working = List<Item>(), exposed = List<Item>(), undone = List<Int>()
  var tainted = List<List<Item>>()
  for number, event in @events {
    Attempt { is_addition, item, proofs, .. } = event.attempt
    trusted = proofs.filter(proof => @is_trusted(proof, event.at, working))
    tainted.push(proofs.filter(proof => not trusted.has(proof)))
    is_stolen_from_start =
      is_addition and @stolen.any(((id, from)) => id == item.id and from <= event.at)
    if trusted != proofs or is_stolen_from_start {
      exposed.append(proofs.flat_map(proof => @with_earlier_ids(proof)))
    }

    has_stolen_device =
      proofs.any(proof => proof.kind is :device and @stolen.any(((id, _)) => id == proof.id))
    if is_addition and item.kind is :session and has_stolen_device { exposed.push(item) }

    // A session that has ended never works again, whoever ended it.
    working.retain(other => not event.ended_sessions.has(other))
    if not meets(event.ways, trusted) {
      undone.push(number)
    } else if is_addition {
      has_many = item.kind is :device | :session | :identity_document
      working.retain(other => has_many or other.kind != item.kind)
      working.push(item)
    } else {
      working.retain(other => not other.is_same_thing(item))
    }
  }

  working.retain(item => not @stolen.any(((id, _)) => id == item.id))
  Relived { working, exposed, undone, tainted }
}

// An id that the bank would never have added is taken for the one that it confirmed.
fn Account.is_trusted(self, proof: Item, at: Moment, working: [Item]) -> Bool {
  if @stolen.any(((id, from)) => id == proof.id and from <= at) { return false }
  working.has(proof) or (@confirmed.get(proof) is some(older) and @is_trusted(older, at, working))
}

// All that works, which is what's active or held.
pub fn Account.working(self) -> List<Item> { @relived().working }

pub fn Account.active(self) -> List<Item> { @working().filter(item => not @is_on_hold(item)) }
pub fn Account.held(self) -> List<Item> { @working().filter(item => @is_on_hold(item)) }

fn Account.is_on_hold(self, item: Item) -> Bool { @on_hold.any(other => other.is_same_thing(item)) }

// A hold or a release that staff ask for. It has no items if it's of all.
pub data Order { is_hold: Bool, items: List<Item>? }

pub fn Order.is_accepted(self) -> Bool {
  (@items else []).all(item => item.kind is not :identity_document)
}

pub fn Account.obey(edit self, order: Order) {
  if order.is_hold {
    items = order.items else @active()
    @on_hold.append(items.filter(item => item.kind is not :identity_document))
  } else {
    for item in order.items else copy @on_hold {
      @on_hold.retain(other => not other.is_same_thing(item))
    }
  }

  sent = order.items.map(items => json.encode(items.map(item => copy item.id)))
  @entries.push("{if order.is_hold { "hold" } else { "release" }} {sent else "null"}")
}

// What staff ask for in a preview or a report.
pub data Alarm { stolen: List<Item>, from: Moment, hold_exposed: Bool }

// What a report would expose, if staff made it now.
fn Account.exposed(self, alarm: Alarm) -> List<Item> {
  var reported = copy self
  reported.steal(alarm.stolen, alarm.from)
  relived = reported.relived()
  worked = @working()
  ever_stolen = @items.filter(item => reported.stolen.any(((id, _)) => id == item.id))
  var exposed = relived.exposed + @items.filter(item => {
    is_restored = relived.working.has(item) and not worked.has(item)
    named = if is_restored { ever_stolen } else { alarm.stolen }
    named.any(it => it.is_same_thing(item))
  })

  for number, event in @events {
    Attempt { is_addition, item, proofs, .. } = event.attempt
    if not is_addition or item.kind is :identity_document { continue }
    usable = proofs.filter(proof => exposed.has(proof) and proof.kind is not :identity_document)
    if relived.undone.has(number) {
      if @confirmed.get(item) is some(older) and exposed.has(older) { exposed.push(item) }
    } else if event.at >= alarm.from and meets(event.ways, usable) {
      exposed.push(item)
    }
  }

  relived.working.filter(item => exposed.has(item))
}

pub fn Account.report(edit self, alarm: Alarm) {
  items = @exposed(alarm).filter(item => item.kind is not :identity_document)
  @steal(alarm.stolen, alarm.from)
  if alarm.hold_exposed and not items.is_empty() { @obey(Order { is_hold: true, items }) }
}

// What a report has to say, with the credentials in each list as `ids_of` gives them.
pub data Summary {
  removed: Text,
  restored: Text,
  active: Text,
  held: Text = "",
  exposed: Text,
  undone: List<Int>,
}

pub fn Account.summary(self, alarm: Alarm) -> Summary {
  var reported = copy self
  reported.report(alarm)
  (before, after) = (@relived(), reported.relived())
  Summary {
    removed: ids_of(before.working.filter(item => not after.working.has(item))),
    restored: ids_of(after.working.filter(item => not before.working.has(item))),
    active: ids_of(reported.active()),
    held: ids_of(reported.held()),
    exposed: ids_of(@exposed(alarm)),
    undone: after.undone.filter(number => not before.undone.has(number)),
  }
}

pub fn Account.prospects(self, policy: Policy, out_of_reach: [Item]) -> Prospects {
  at_hand = @active().filter(item => { out_of_reach.all(other => not other.is_same_thing(item)) })

  var ways = List<Way>()
  for kinds in policy.sign_in {
    shown = at_hand.filter(item => kinds.has(item.kind))
    if not meets([kinds], shown) { continue }

    var reach = Reach.anywhere
    if shown.any(item => item.name == ukrainian_number) { reach = :with_roaming }
    if shown.any(item => item.kind is :identity_document) { reach = :at_a_branch }
    steps = kinds.map(kind => sign_in.Step {
      kind,
      any_of: shown.filter(item => item.kind == kind).map(item => copy item.id),
    })

    ways.push(Way { steps, reach })
  }

  Prospects { best_reach: ways.min_by(way => Int(way.reach))?.reach, ways }
}

// ## Random steps

pub type Step = change(Attempt) | report(Alarm) | order(Order) | set_policy(Policy)

pub fn Account.draw_step(self, edit rng: random.Rng, policy: Policy) -> Step {
  match rng.below(14) {
    0 => :set_policy(draw_policy(edit rng))
    1 | 2 if @events.size > 4 => {
      stolen = @draw_items(edit rng, at_least: 1)
      from = pick(edit rng, @events).at + 1ms * (rng.below(3) - 1)
      :report(Alarm { stolen, from, hold_exposed: rng.below(2) == 0 })
    }
    3 | 4 if @exists() => {
      items = if rng.below(3) == 0 { none } else { some(@draw_items(edit rng, at_least: 1)) }
      :order(Order { is_hold: rng.below(2) == 0, items })
    }
    else => :change(@draw_attempt(edit rng, policy))
  }
}

pub fn Account.draw_items(self, edit rng: random.Rng, at_least: Size = 0) -> List<Item> {
  List.filled_by(at_least + rng.below(3), _ => pick(edit rng, @items))
}

fn pick<T: Copy>(edit rng: random.Rng, choices: [T]) -> T { copy choices[rng.below(choices.size)] }

// Each line is drawn by itself, so that a change that's judged by another one is noticed.
fn draw_policy(edit rng: random.Rng) -> Policy {
  Policy {
    sign_in: draw_ways(edit rng),
    add_password: draw_ways(edit rng),
    add_phone: draw_ways(edit rng),
    add_email: draw_ways(edit rng),
    add_address: draw_ways(edit rng),
    add_recovery_codes: draw_ways(edit rng),
    add_device: draw_ways(edit rng),
    revoke: draw_ways(edit rng),
  }
}

fn draw_ways(edit rng: random.Rng) -> Ways {
  var kinds = Kind.all.filter(kind => kind is not :address), ways = List<List<Kind>>()
  for _ in 0..2 + rng.below(3) {
    rng.shuffle(edit kinds)
    ways.push(copy kinds[..1 + rng.below(2)])
  }

  if rng.below(3) > 0 { ways.push([:identity_document]) }
  ways
}

// Most attempts have the proofs for one way. Some have others too, which may be held or ended.
fn Account.draw_attempt(self, edit rng: random.Rng, policy: Policy) -> Attempt {
  is_addition = @items.is_empty() or rng.below(4) > 0
  item = if is_addition { @draw_new_item(edit rng) } else { pick(edit rng, @items) }
  var attempt = Attempt { is_addition, item, proofs: [], is_used_up: false }

  // Now and then, the bank says that something other than a sheet is used up.
  sheets = @items.filter(other => other.kind is :recovery_codes)
  if not is_addition and not sheets.is_empty() and rng.below(4) == 0 {
    attempt.is_used_up = true
    if rng.below(4) > 0 { attempt.item = pick(edit rng, sheets) }
  }

  active = @active()
  var proofs = List<Item>()
  open = ways_for(policy, attempt).filter(way => meets([way], active))
  if not open.is_empty() and rng.below(6) > 0 {
    for kind in pick(edit rng, open) {
      proofs.push(pick(edit rng, active.filter(other => other.kind == kind)))
    }
  }

  for _ in 0..rng.below(3) {
    others = match rng.below(10) {
      0 => copy @items
      1 => @working()
      else => copy active
    }

    if not others.is_empty() { proofs.push(pick(edit rng, others)) }
  }

  Attempt { ..attempt, proofs }
}

// There are only two contacts of each kind, so that one is often added again. An address is
// spelled as an email is, and is still another thing.
fn Account.draw_new_item(self, edit rng: random.Rng) -> Item {
  kinds: List<Kind> = copy Kind.all + [:phone, :phone, :session]
  kind = if @items.is_empty() { :identity_document } else { pick(edit rng, kinds) }
  id = "c{@items.size}"
  name: Text = match kind {
    :phone => pick(edit rng, [ukrainian_number, "+48512345678"])
    :email | :address => "home{rng.below(2)}@example.com"
    else => copy id
  }

  Item { id, kind, name }
}
