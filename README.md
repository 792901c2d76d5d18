# Unwinding an account takeover

This is a bank's security service. Someone who steals one session at an online bank can use it to
add a phone, print recovery codes or pair a device, and so keep a way into the account after that
session has ended. This service records which credentials authorized each new one. When staff report
a credential as stolen from a certain time, it removes what the intruder added, ends their sessions
and restores what they displaced. It keeps what the customer set up independently.

It's an HTTP service with two kinds of caller. **The bank's systems** ask it to accept each change
before they make it, and ask it whether a credential is active before they honor it. **Staff** read
histories, preview and report thefts, and put credentials on hold. The bank's systems still verify
passwords and codes themselves. No secret is sent here, so a session's id mustn't be its token.

Read [the limits](#limits-that-staff-should-know) before you rely on a report. NOTES.md lists the
rules that must always hold, and the finer points that this page leaves out.

## Try it

Build the server and start it:

```sh
stet build
SYSTEM_TOKENS=web:[REDACTED] STAFF_TOKENS=iryna:[REDACTED] tmp/main
```

Each variable is a list of `name:token` pairs, with commas between them. Use long random tokens in
real life. The server listens on `HOST` and `PORT` (127.0.0.1:8080), and keeps its data in the
folder that `DATA` names (data). The example needs a new folder, since an id can't be used twice.

Run the rest in another shell, which needs curl and jq. Olena opens her account at a branch, signs
in as session `s1` and pairs a tablet. An intruder then steals `s1`, and uses it to replace her
phone, print codes and change her password. Each request prints the change's `number` and its time.

```sh
olena=127.0.0.1:8080/customers/olena
staff() { curl -s -w '\n' -H 'Authorization: Bearer [REDACTED]' "$@"; }
web() { curl -s -w '\n' -H 'Authorization: Bearer [REDACTED]' "$@"; }

staff $olena/credentials --json '{"id":"passport","kind":"identity_document"}'
staff $olena/credentials --json '{"id":"pw","kind":"password","proofs":["passport"]}'
staff $olena/credentials --json '{"id":"sim","kind":"phone","detail":"+380671234567","proofs":["passport"]}'
web $olena/credentials --json '{"id":"s1","kind":"session","proofs":["pw","sim"]}'
web $olena/credentials --json '{"id":"tablet","kind":"device","proofs":["s1"]}'

web $olena/credentials --json '{"id":"burner","kind":"phone","detail":"+380501111111","proofs":["s1"]}'
web $olena/credentials --json '{"id":"codes","kind":"recovery_codes","proofs":["s1"]}'
web $olena/credentials --json '{"id":"pw2","kind":"password","proofs":["s1","pw"]}'
```

Olena calls from abroad, and says that she didn't add `burner`. Staff take that change's time from
her history, and preview a report from then. A preview saves nothing. It shows each credential as
`{id, kind, detail, added_at}`, and jq keeps just the ids here.

```sh
theft=$(staff $olena/history | jq -r '.changes[] | select(.id == "burner") | .at')
staff "$olena/preview?stolen=s1&from=$theft&out_of_reach=tablet" |
  jq -c '.previews[0] | (.outcome | map_values(map(.id? // .))), .sign_in.ways[], .sign_in.best_reach'
```
```text
{"removed":["s1","burner","codes","pw2"],"restored":["pw","sim"],"active":["passport","pw","sim","tablet"],"held":[],"exposed":["pw"],"undone_changes":[5,6,7]}
{"steps":[{"kind":"password","any_of":["pw"]},{"kind":"phone","any_of":["sim"]}],"reach":"with_roaming"}
{"steps":[{"kind":"identity_document","any_of":["passport"]}],"reach":"at_a_branch"}
"with_roaming"
```

The first line is the **outcome**, which says what the report would do:

| List | What it has | In this example |
|-|-|-|
| `removed` | What stops working | The stolen session, and all that the intruder added with it |
| `restored` | What works again | Her own password and number |
| `active` | What she can use afterwards | The tablet is kept, since she paired it before the theft |
| `held` | What works, but is on hold | Nothing |
| `exposed` | What works, but the intruder may have too | Her password, which they presented |
| `undone_changes` | The numbers of the changes that no longer count | The intruder's three |

The other lines are the **ways to sign in** that she would have. She left her tablet at home, so
staff said that it's `out_of_reach`. She could use her password and a text to her Ukrainian number,
if that's roaming, or take her passport to a branch.

Staff now make the report, and have it hold what's exposed. Its reply has the same kind of outcome.

```sh
staff $olena/thefts --json '{"stolen":["s1"],"from":"'$theft'","hold_exposed":true}' |
  jq -c '.outcome | {active, held} | map_values(map(.id))'
web $olena/credentials --json '{"id":"s2","kind":"session","proofs":["pw","sim"]}'
staff $olena/releases --json '{"ids":["pw"]}' | jq -c 'map_values(map(.id))'
```
```text
{"active":["passport","sim","tablet"],"held":["pw"]}
{"error":"held_proof","message":"proofs[0] is on hold."}
{"active":["passport","pw","sim","tablet"],"held":[]}
```

Nobody could sign in with her password until staff released it.

## The words that it uses

| Word | Meaning |
|-|-|
| Credential | Something of a customer's, with an id that the bank chooses. Its `kind` is `identity_document`, `password`, `phone`, `email`, `address`, `recovery_codes` (a sheet), `device` or `session` |
| Contact | A phone, an email or an address. Its `detail` is the number or the address, which can be added again under a new id. Any other credential's `detail` is an optional label |
| Change | The addition or the revocation of a credential. A sign-in adds a session. A customer's changes are their history |
| Proof | A credential that was presented to authorize a change |
| Policy | The proofs that are enough for each change. `[["device"],["password","phone"]]` means a device, or both a password and a phone |
| Displace | A customer has one password, phone, email, address and sheet, so a new one displaces the last |
| Works | A credential works if the history and the reports have left it in place, whatever is on hold |
| Active, held | A credential that works is held if it's on hold, and otherwise it's active. Only an active one can be used |
| Confirmation | The addition of a contact whose number or address works at that moment. It *confirms* the id that it displaces |
| Tainted | A proof is tainted if its id had been stolen by then. It's also tainted if its addition is undone, unless that confirms an id that wouldn't itself have been a tainted proof then |
| Valid, undone | A change is valid if its untainted proofs were enough at the time, whoever made it. Otherwise it's undone |
| Exposed | The intruder may have the credential too, by one of the five rules below |

## Routes

| Route | Who | What it does |
|-|-|-|
| `POST /customers/:c/credentials` | any | Adds `{id, kind, detail, proofs}`, and gives `{number, at}` |
| `POST /customers/:c/credentials/:id/revocations` | any | Revokes it, with `{proofs, used_up}`, and gives `{number, at, ended_sessions}` |
| `GET /customers/:c/credentials` | any | Lists the credentials that are `active`, and those that are `held` |
| `GET /customers/:c/credentials/:id` | any | Says whether one `is_active`, and whether it `is_held` |
| `GET /customers/:c/history` | staff | Lists each change with its proofs and `ended_sessions`, newest first |
| `GET /customers/:c/preview?stolen=&from=&hold_exposed=&out_of_reach=` | staff | Gives an `outcome` and a `sign_in` for each `from`, and saves nothing |
| `POST /customers/:c/thefts` | staff | Reports `{stolen, from, hold_exposed}`, and unwinds it |
| `GET /customers/:c/thefts` | staff | Lists the reports and what each did, oldest first |
| `POST /customers/:c/holds` | staff | Holds `{ids}` or `{"all":true}`, and gives `active` and `held` |
| `POST /customers/:c/releases` | staff | Releases `{ids}` or `{"all":true}`, and gives the same |
| `GET /customers/:c/holds` | staff | Lists each hold and release as `{at, recorded_by, action, ids}`, oldest first |
| `GET /customers/:c/sign-in?out_of_reach=` | staff | Says how the customer could sign in now |
| `GET /policy`, `PUT /policy` | any, staff | Shows or replaces the policy |
| `GET /healthz` | public | Says that the server is up |

An error is `{error, message}`. Repeat a query's parameter to give several values, and write a
time's `+` as `%2B`.

The history, the reports and the record of holds come in pages, whose `limit` is 1 to 500 (100 by
default). Pass a page's `next` as `cursor` to get the one after it. An unknown `cursor` gives the
first page.

To retry a write safely, send an `Idempotency-Key`. Each caller's keys are its own, and one that's
sent with another request gets 409 `key_reused`. If the reply to a report, a hold or a release was
over about 1 MB, its retry gets 409 `already_done` in place of that reply.

### Revocations
A session can be ended once, and that needs no proof.

Revoking a device also ends each working session that had it among its proofs, even if the device is
held or no longer works. What those sessions added is kept. `ended_sessions` has their ids in order
of addition, and is empty for any other change. If a report undoes the revocation, they stay ended.

`used_up: true` ends a sheet of codes for good. It needs no proof, though any that are given are
checked and recorded, and the history shows a revocation that `needed` `[[]]`. It's accepted once
for each sheet, whether or not that works, and then gets 409 `already_ended`. Any other kind of
credential gets 422 `not_a_sheet`.

### Holds
A hold stops a credential until staff release it, and covers a contact's number or address under
every id. `ids` may name any credential, even one that doesn't work, except an identity document
(422 `not_holdable`). `all` holds all that's active except those, and in a release it lifts every
hold. In the record, `ids` is as it was sent, or null for `all`.

Presenting a held credential gets 422 `held_proof`, so leave it out of the proofs when you end a
session or use up a sheet. Adding a number or an address that's on hold gets 409 `on_hold`.

### What's exposed
An outcome's `exposed` lists the working credentials that meet one of these rules, which
src/exposure.stet has under the same names. Consider holding them, or adding them to `stolen`.

1. **Presented by the intruder.** It was a proof in a change that had a tainted proof, or that added
   a credential which any report says was stolen by the time of that addition. For a contact, this
   covers the id that was presented and earlier ones.
2. **Named in the report.** It's in this request's `stolen`, under any id. What's listed for this is
   a contact that has been given a later id.
3. **Restored after a report.** It's a contact that this request restores, and an earlier report
   named its number or address under any id.
4. **Opened with a stolen device.** It's a session that was opened, at any time, with a device that
   this report or an earlier one names.
5. **Added with exposed proofs.** It was validly added at or after this request's `from`, and its
   exposed proofs would alone have been enough. A proof can be exposed without working, so this
   follows any chain, even through a session that has ended. A proof under an undone confirmation is
   exposed if the id that it confirmed is. This rule lists no identity document, and counts none as
   a proof.

With `hold_exposed: true`, a report also holds all that it lists as `exposed`, except identity
documents, and adds those ids to the record of holds.

### Ways to sign in
A `sign_in` lists the `ways` that the customer has active credentials for. Each has a `reach`, which
is `anywhere`, `with_roaming` (it needs a text to a +380 number) or `at_a_branch`. `best_reach` is
null if there's no way. `out_of_reach` names what the customer doesn't have with them, and covers a
contact under any of its ids.

## Limits that staff should know

### Before a report
- **A report is final.** It can't be withdrawn, or its time moved later, so preview it first.
  Another report can move the time earlier.
- **Take the theft's time from the history, and not from a clock.** After a burst of changes, or if
  the server's clock is set back, the history's times run ahead of the clock. They were 90 s ahead
  after 99,000 quick changes, so a time from the clock would have undone earlier changes too.

### What an intruder may keep
- **A report removes only what rests on `stolen`.** What's exposed stays active unless you hold it.
  That includes a session that was already open on a stolen device, so revoke the device too.
- **`exposed` can be wrong in both directions.** It may list what the customer added herself, which
  you can then release. It misses what needed a proof that isn't exposed.
- **A stolen number that's validly added again after the theft is kept,** since the history can't
  tell a SIM that she got back from one that she confirmed unawares. What the intruder then does
  with it is kept too, and may not be exposed, until you report the new id. The number is exposed
  for that reason only by a request that names one of its ids or restores it, so act on the first
  warning.
- **A number that the intruder presented isn't exposed for that once it's validly added again.**
  Hold it by its id if in doubt.
- **An identity document that was added with a stolen one is kept, and isn't exposed.** Nor is what
  was added with it. After the theft of a passport, look in the history for later documents, and
  report those too.

### What a report may bring back, or not
- **Read `restored`, since it can undo the customer's own revocation.** If she revoked a lost tablet
  in the stolen session, the tablet works again, and may be neither exposed nor held. The same
  happens if the intruder displaced her number and put it back, and she then signed in with it to
  revoke the tablet. Putting it back confirms nothing, so her session is undone too.
- **A hold of `all` covers only what's active at that moment.** What a report then restores is
  active, unless it's on hold for another reason.
- **A report doesn't give back a session that the intruder ended, or a sheet that they used up.**
  For a customer who's abroad, that may have been the only way in.

### Contacts that are spelled differently
- **A hold, a revocation or a report misses another spelling of a contact.** With `a@ukr.net` on
  hold, `a@ukr.net.` and `<a@ukr.net>` can still be added. So can the same with a soft hyphen or a
  full-width letter, a domain's `xn--` form, and an address with ’ for ' or a zero-width space.
- **Two emails that fold to the same letters are one contact,** such as `okſana@ukr.net` with a long
  s and `oksana@ukr.net`. So the first counts as a confirmation, and what's done with it may be
  kept. That matters if a mail provider takes them for different mailboxes.

### Data from older builds
- **Two ids of one email or address stay apart if an older build stored them as different
  contacts,** so name both in a hold, a revocation or a report. A hold on either stops it being
  added again. Otherwise a new id goes with the one that works, or else with the later one. Apart
  from that, a contact is matched with the stored ones by today's way of comparing them.
- **A revocation that an older build stored ended no sessions.** Revoke the device again to end
  them.
- **An addition that was stored before there were confirmations confirms nothing.**

### Quotas and sizes
- **A customer may have 5,000 working credentials** before another device, session or document gets
  409 `too_many_active`, **and 100,000 changes** before another gets 409 `history_full`. Undone
  changes, the ends of sessions and used-up sheets don't count as changes for this.
- **The ways to sign in don't allow for the quotas,** so a customer at a quota is shown ways that
  are then refused. If an intruder filled the quota, the report frees it.
- **One request may have** 16 proofs, 20 stolen credentials, 10 starting times, 100 credentials that
  are out of reach and 100 to hold or release. A detail may have 500 bytes.
- **A very large preview gets 507,** as one of ten times does if each restores 50,000 devices with
  long labels. Ask for fewer times.
- **A release of `all` can get 413, even within one quota.** It's one write of at most 64 MiB, and
  some addresses take more room as they're stored than as they were sent. It was refused for 99,000
  of those, and holds can also pile up over several takeovers. Release some by `ids` first.

### Floods and memory
These are for whoever runs the server.
- **The bank's systems have to limit the rate of a customer's changes.** This service doesn't, and
  it keeps every change in memory, even one that's undone. A takeover that fills the quota with the
  largest changes adds about 180 MB for good, or more with sign-outs and used-up sheets. From the
  seventh of those on one customer, or sooner with such endings, their history can't be shown,
  previewed or unwound (507 or 413).
- **Memory counts as full at three quarters of `STET_MEMORY`.** The server then refuses every
  customer's sign-ins, and may refuse a large report.
- **A caller may use any number of idempotency keys, so allow for them.** Each is kept for a day
  with its reply, in memory and on disk, even across a restart. That's about 300 bytes for a
  sign-in, or 300 MB for a million writes a day. A longer key or reply takes more, up to about 1 MB
  for a report, a hold or a release.
- **Keep a backup from before an upgrade,** since an older build may refuse the data afterwards. The
  server also refuses data that's cut short, except that after a kill it drops a last write that was
  cut, and logs that.

## What's proved, and what's only tested

`stet prove` shows that the claims below are true for every input, and `stet test --scripts` runs
the tests.

### Proved
**Each preview and report** uses the customer's whole history, all of their earlier reports and
nobody else's, and just the credentials and the time that were asked for. Times are those in the
history. These are proved of it, in src/promises.stet, src/meaning.stet and src/reporting.stet:
- A credential survives only if it was validly added. One with no untainted proof never survives,
  except an identity document, which is removed only if it's reported stolen.
- A working credential that was validly added, and isn't itself stolen, is kept.
- A contact that was validly added stays an untainted proof through any run of confirmations,
  whoever made them, until the time from which it's reported stolen. One that was never validly
  added is tainted however often it's confirmed.
- An earlier theft time removes every credential that a later one does.
- Nothing that was validly revoked or replaced is restored.
- A stolen id, a session and an identity document are never restored. So a session that ended with
  its device stays ended, even if that revocation is undone.
- Once a sheet of codes is recorded as used up, that's never undone and the sheet never works.
- A stolen contact stops working, whichever of its ids is named, unless it was added again after the
  theft began. That's checked on every call, and a report that would miss an id is refused.
- A change from before the theft isn't undone, and the report doesn't remove what it added, unless
  that's what was stolen.
- It never leaves two phones, emails, addresses, passwords or sheets of codes working.
- `exposed` lists just the working credentials that meet one of [the five rules](#whats-exposed). So
  if anything in `stolen` goes on working under another id, the outcome says so.
- What works afterwards is in `held` just if it was on hold, or `hold_exposed` was asked for and
  it's exposed and isn't an identity document. The rest is in `active`.

**Every write, by any route,** keeps these rules, which are `State.rules` in src/state.stet:
- The table of working credentials has just those that work according to the history and the
  reports (src/validity.stet). Each of those is read as held if it's on hold under any id, and as
  active otherwise.
- A change is stored with what its line of the policy asked at the time. Only an identity
  document, the end of a session and a used-up sheet need no proof, and they never need one. Nothing
  but a sheet is used up.
- A change is never backdated, and changes, reports and the record of holds are never edited or
  removed.
- A hold begins only in a write that records a hold for that customer, and ends only in one that
  records a release. An identity document is never put on hold.
- Only a caller with the staff's role reports a theft, holds, releases, sets the policy, or adds or
  revokes an identity document. The routes for histories, previews, reports and holds ask for that
  role.

**An addition, a revocation or a report that's accepted** does what it says (src/recording.stet,
src/reporting.stet):
- A change is stored with just the proofs that were presented, which were enough and all active.
- An addition confirms an id just if the same contact worked under that id at the time.
- What's added is active, and what's revoked doesn't work. Nothing else starts to work, and nothing
  else stops but what's displaced, is the same contact, or is a session that was opened with the
  revoked device.
- After a device is revoked, no session that was opened with it works. The change is stored with
  just the sessions that it ended, in order of addition, and any other change with none.
- After a report, what's active and what's held are just what its outcome says.
- None of the three lifts a hold, or changes another customer's history, reports, holds or working
  credentials.

**A hold or a release that's accepted** does no more than it was asked to (src/holding.stet):
- It holds or releases just the credentials that it names, under all of their ids. `all` holds just
  what's active and isn't an identity document, or lifts every one of the customer's holds.
- It adds one entry to the record, with its time, its caller and its `ids`. It changes nothing else
  that's stored, so it costs the customer no credential and none of their quota.
- A release makes nothing active but what was held, and a release of `all` makes all of that active.

**The ways to sign in** are just those of the policy's that the customer can complete with the
credentials at hand, and `best_reach` is null just if there's none. If it's `anywhere`, some way
needs neither an identity document nor a +380 number (src/sign_in_promises.stet).

### Where the proofs stop
- They're about the rules as this page gives them, so all of the limits above still apply.
- To the proofs, the same contact means the same stored name. An addition is checked, on every call,
  to take no name but its own or that of the same contact. Finding that name is only tested, and so
  is how contacts are compared.
- They take the store's word for what its tables do.
- That the table of working credentials is right is proved of a new store, and from each write to
  the next. Nothing checks it of data that was saved before, or edited by other means. The claims
  about which credentials work, and the promises about sessions, documents, confirmations, used-up
  sheets and the past, all rest on it.
- They don't say that a valid request is accepted, or that nothing panics.
- They stop at the functions that the handlers call, apart from those about every write and roles.

### Checked as it runs
A write is refused unless each change is later than the last and comes after its proofs, no id is
used twice, and no sheet is used up twice. A request panics, and saves nothing, if a history has a
gap or a new row in the table of working credentials would overwrite another.

### Only tested
- **A plain model** (src/model.tests) is compared with the service on random stories, with two
  customers, every kind and changing policies. That tests which changes and holds are accepted, and
  the replies about credentials, the history, previews, reports, holds and sign-in. It covers what
  each handler passes on, gathering the credentials at hand so that none is held, the entry that a
  report adds to the record, and the ids in `ended_sessions`. The longer stories begin under a build
  that gave every contact another name.
- **Random intruders** (src/intruders.tests, src/quotas.tests) test that a report gives back all of
  the quota of changes that they used. If they only add her contacts again, it undoes nothing of
  hers. If they have her tablet, or her password and her number, one with `hold_exposed` leaves them
  nothing active.
- **Examples** test which token has which role, that only staff present an identity document, the
  refusal of a future time, the sizes of requests, pages, the list of reports, the codes of
  refusals, and crashes and races.
- **Scripts in test/** run the built server:

| Script | What it does |
|-|-|
| largest.py | Fills the quotas. On its 100,000 changes, a report takes about 0.2 s and a preview of ten times about 1 s, even after 2,000 earlier thefts |
| signed_out.py | Unwinds the most that one takeover can record, which is 200,000 changes |
| confirmed.py | Unwinds a run of 90,000 confirmations |
| held.py | Holds all that the quotas allow, and lifts 95,000 holds in about 0.5 s |
| lost_devices.py | Revokes devices with nearly 5,000 sessions each, in under 0.1 s, and one that doesn't work when the history is full |
| many_keys.py | Sends over 100,000 writes with idempotency keys, and retries two after a restart |
| before_confirmations.py, before_holds.py, before_sign_out.py | Open data that was saved before there were confirmations, holds, or sessions that end with their device |
| old_contacts.py | Adds contacts again that an early build compared in another way |
