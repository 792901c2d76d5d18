// Takes random steps for two customers through the real server, and compares its replies with a
// plain model. reporting.tests does the same without HTTP, and so gets through longer stories.
import json
import random
import time
import server/scenarios
import ./model { Account, Alarm, Attempt, Item, Order, ids_of, two_accounts }
import ./policy { Policy, first_policy }
import ./scenes { ids, lists, record, report, staff, summary, system, with_server }

with scenarios

fn path(account: Account, rest: Str) -> Text { "/customers/{account.customer}/{rest}" }
fn id_list(items: [Item]) -> List<Text> { items.map(item => copy item.id) }

fn try_change(edit account: Account, policy: Policy, attempt: Attempt) {
  Attempt { is_addition, item, proofs, is_used_up } = attempt
  body = json.object().put("proofs", id_list(proofs))
  reply = if is_addition {
    added = body.put("id", item.id).put("kind", item.kind.name).put("detail", item.name)
    staff().post(path(account, "credentials"), added.finish())
  } else {
    revoked = if is_used_up { body.put("used_up", true) } else { body }
    staff().post(path(account, "credentials/{item.id}/revocations"), revoked.finish())
  }

  is_accepted = account.accepts(policy, attempt)
  is_conflict = account.is_second_ending(attempt) or account.is_in_order(policy, attempt)
  refusal = if is_conflict { 409 } else { 422 }
  expect reply.status() == if is_accepted { 201 } else { refusal }
  if is_accepted {
    account.record(policy, attempt, time.parse(reply.text_at("at")) else never)
    expect reply.contains("ended_sessions") == not is_addition
    if not is_addition {
      event = account.events.last() else never
      expect reply.json_at("ended_sessions") == json.encode(id_list(event.ended_sessions))
    }
  }

  shown = system().get(path(account, "credentials/{item.id}"))
  if is_addition and not is_accepted {
    expect shown.status() == 404
  } else {
    expect shown.json_at("is_active") == "{account.active().has(item)}"
    expect shown.json_at("is_held") == "{account.held().has(item)}"
  }
}

// What `scenes.lists` has to give.
fn lists_of(account: Account) -> Text {
  "{ids_of(account.active())} / {ids_of(account.held())}".trim()
}

fn try_order(edit account: Account, order: Order) {
  body = if order.items is some(items) {
    json.object().put("ids", id_list(items))
  } else {
    json.object().put("all", true)
  }

  route = if order.is_hold { "holds" } else { "releases" }
  reply = staff().post(path(account, route), body.finish())
  if not order.is_accepted() {
    expect reply.text_at("error") == "not_holdable"
    return
  }

  account.obey(order)
  expect reply.status() == 201 and lists(reply) == lists_of(account)
}

fn parameters(name: Str, items: [Item]) -> Text { items.map(item => "{name}={item.id}").join("&") }

fn check_sign_in(account: Account, policy: Policy, missing: [Item]) {
  shown = staff().get(path(account, "sign-in?{parameters("out_of_reach", missing)}"))
  expect shown.body == json.encode(account.prospects(policy, missing))
}

// Staff preview the report's time beside a far earlier one, and then make the report.
fn preview_and_report(edit account: Account, policy: Policy, alarm: Alarm, missing: [Item]) {
  Alarm { stolen, from, hold_exposed } = alarm
  times = "from={Moment.epoch()}&from={from}"
  query = "{parameters("stolen", stolen)}&{parameters("out_of_reach", missing)}"
  shown = staff().get(path(account, "preview?{times}&hold_exposed={hold_exposed}&{query}"))
  body = json.object().put("stolen", id_list(stolen)).put("from", "{from}")
  reply = staff().post(path(account, "thefts"), body.put("hold_exposed", hold_exposed).finish())
  if account.has_old_id(stolen, from) {
    expect shown.text_at("error") == "old_id" and reply.text_at("error") == "old_id"
    return
  }

  for at, start in [Moment.epoch(), from] {
    asked = Alarm { ..alarm, from: start }
    expect summary(shown, at) == account.summary(asked)

    var after = copy account
    after.report(asked)
    expect shown.json_at("previews.{at}.sign_in") == json.encode(after.prospects(policy, missing))
  }

  expect reply.json_at("outcome") == shown.json_at("previews.1.outcome")
  expect ids(reply, "stolen") == ids_of(without_repeats(stolen))
  expect time.parse(reply.text_at("stolen.0.from")) == from
  account.report(alarm)
}

fn without_repeats(items: [Item]) -> List<Item> { Set.of(items).keys() }

// Staff choose a theft's time from the history, so all of each line has to be right.
fn check_history(account: Account) {
  page = json.parse(staff().get(path(account, "history")).body)
  shown = page.at("changes")
  relived = account.relived()
  expect shown.items().count() == account.events.size
  for number, event in account.events {
    Attempt { is_addition, item, proofs, .. } = event.attempt
    line = shown.item(account.events.size - 1 - number)
    expect line.at("number").int() == number and time.parse(line.at("at").text()) == event.at
    expect line.at("action").text() == if is_addition { "add" } else { "revoke" }
    expect line.at("id").text() == item.id and line.at("detail").text() == item.name
    expect line.at("needed").decode<List<List<Text>>>()
      == event.ways.map(way => way.map(kind => copy kind.name))
    expect line.at("is_undone").bool() == relived.undone.has(number)
    expect line.at("ended_sessions").decode<List<Text>>() == id_list(event.ended_sessions)
    expect line.at("proofs")
        .items()
        .map(it => (copy it.at("id").text(), it.at("is_tainted").bool()))
      == without_repeats(proofs).map(it => (copy it.id, relived.tainted[number].has(it)))
  }
}

test "the server's replies are always those of the model" (seed: u64) {
  with_server(() => {
    var accounts = two_accounts(), policy = first_policy, rng = random.new(seed)
    for _ in 0..58 {
      edit account = accounts[rng.below(2)]
      match account.draw_step(edit rng, policy) {
        :change(attempt) => try_change(edit account, policy, attempt)
        :report(alarm) => {
          missing = account.draw_items(edit rng)
          preview_and_report(edit account, policy, alarm, missing)
        }
        :order(order) => try_order(edit account, order)
        :set_policy(new) => {
          expect staff().put("/policy", json.encode(new)).status() == 200
          policy = new
        }
      }

      for each in accounts.filter(it => it.exists()) {
        expect lists(system().get(path(each, "credentials"))) == lists_of(each)
        check_sign_in(each, policy, each.draw_items(edit rng))
      }
    }

    for account in accounts.filter(it => it.exists()) {
      check_history(account)
      expect record(account.customer) == account.entries
    }
  })
}
