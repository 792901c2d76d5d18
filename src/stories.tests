// Takes random steps for two customers through the real server, and compares its replies with a
// plain model. reporting.tests does the same without HTTP, and so gets through longer stories.
import json
import random
import time
import server/scenarios
import ./model { Account, Attempt, Item, ids_of, two_accounts }
import ./policy { Policy, first_policy }
import ./scenes { ids, staff, summary, system, with_server }

with scenarios

fn path(account: Account, rest: Str) -> Text { "/customers/{account.customer}/{rest}" }
fn id_list(items: [Item]) -> List<Text> { items.map(item => copy item.id) }

fn try_change(edit account: Account, policy: Policy, attempt: Attempt) {
  Attempt { is_addition, item, proofs, is_used_up } = attempt
  body = json.object().put("proofs", id_list(proofs))
  reply = if is_addition {
    added = body.put("id", item.id).put("kind", item.kind.name).put("detail", item.thing)
    staff().post(path(account, "credentials"), added.finish())
  } else {
    revoked = if is_used_up { body.put("used_up", true) } else { body }
    staff().post(path(account, "credentials/{item.id}/revocations"), revoked.finish())
  }

  is_accepted = account.accepts(policy, attempt)
  refusal = if account.is_second_ending(attempt) { 409 } else { 422 }
  expect reply.status() == if is_accepted { 201 } else { refusal }
  if is_accepted {
    account.record(policy, attempt, time.parse(reply.text_at("at")) else never)
  }

  shown = system().get(path(account, "credentials/{item.id}"))
  if is_addition and not is_accepted {
    expect shown.status() == 404
  } else {
    expect shown.json_at("is_active") == "{account.working().has(item)}"
  }
}

fn parameters(name: Str, items: [Item]) -> Text { items.map(item => "{name}={item.id}").join("&") }

fn check_sign_in(account: Account, policy: Policy, missing: [Item]) {
  shown = staff().get(path(account, "sign-in?{parameters("out_of_reach", missing)}"))
  expect shown.body == json.encode(account.prospects(policy, missing))
}

// Staff preview the report's time beside a far earlier one, and then make the report.
fn preview_and_report(
  edit account: Account,
  policy: Policy,
  stolen: [Item],
  from: Moment,
  missing: [Item],
) {
  query = "{parameters("stolen", stolen)}&{parameters("out_of_reach", missing)}"
  shown = staff().get(path(account, "preview?from={Moment.epoch()}&from={from}&{query}"))
  body = json.object().put("stolen", id_list(stolen)).put("from", "{from}").finish()
  reply = staff().post(path(account, "thefts"), body)
  if account.has_old_id(stolen, from) {
    expect shown.text_at("error") == "old_id" and reply.text_at("error") == "old_id"
    return
  }

  for at, start in [Moment.epoch(), from] {
    expect summary(shown, "previews.{at}.outcome") == account.summary(stolen, start)

    var after = copy account
    after.steal(stolen, start)
    expect shown.json_at("previews.{at}.sign_in") == json.encode(after.prospects(policy, missing))
  }

  expect reply.json_at("outcome") == shown.json_at("previews.1.outcome")
  expect ids(reply, "stolen") == ids_of(without_repeats(stolen))
  expect time.parse(reply.text_at("stolen.0.from")) == from
  account.steal(stolen, from)
}

fn without_repeats(items: [Item]) -> List<Item> { Set.of(items).keys() }

// Staff choose a theft's time from the history, so all of each line has to be right.
fn check_history(account: Account) {
  page = json.parse(staff().get(path(account, "history")).body)
  shown = page.at("changes")
  relived = account.relived()
  expect shown.items().count() == account.events.size
  for number, event in account.events {
    Attempt { is_addition, item, proofs, .. } = event.attempt
    line = shown.item(account.events.size - 1 - number)
    expect line.at("number").int() == number and time.parse(line.at("at").text()) == event.at
    expect line.at("action").text() == if is_addition { "add" } else { "revoke" }
    expect line.at("id").text() == item.id and line.at("detail").text() == item.thing
    expect line.at("needed").decode<List<List<Text>>>()
      == event.ways.map(way => way.map(kind => copy kind.name))
    expect line.at("is_undone").bool() == relived.undone.has(number)
    expect line.at("proofs")
        .items()
        .map(it => (copy it.at("id").text(), it.at("is_tainted").bool()))
      == without_repeats(proofs).map(it => (copy it.id, relived.tainted[number].has(it)))
  }
}

test "the server's replies are always those of the model" (seed: u64) {
  with_server(() => {
    var accounts = two_accounts(), policy = first_policy, rng = random.new(seed)
    for _ in 0..50 {
      edit account = accounts[rng.below(2)]
      match account.draw_step(edit rng, policy) {
        :change(attempt) => try_change(edit account, policy, attempt)
        :report(stolen, from) => {
          missing = account.draw_items(edit rng)
          preview_and_report(edit account, policy, stolen, from, missing)
        }
        :set_policy(new) => {
          expect staff().put("/policy", json.encode(new)).status() == 200
          policy = new
        }
      }

      for each in accounts.filter(it => it.exists()) {
        expect ids(system().get(path(each, "credentials")), "active") == ids_of(each.working())
        check_sign_in(each, policy, each.draw_items(edit rng))
      }
    }

    for account in accounts.filter(it => it.exists()) { check_history(account) }
  })
}
