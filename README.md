# Unwinding an account takeover

A bank's security service that records which credentials authorized each new one. When staff mark a
credential as stolen from a certain time, it removes what the intruder added, ends their sessions
and restores what they displaced, and keeps what the customer set up independently. Staff can also
put credentials on hold, which stops them until they're released.

The bank's own systems verify passwords and codes. They ask this service to accept each change
before they make it, and ask it whether a credential is active before they honor it. No secret is
sent here, so a session's id mustn't be its token. NOTES.md has the rules.

## Running it

    stet build
    SYSTEM_TOKENS=web:[REDACTED] STAFF_TOKENS=iryna:[REDACTED] tmp/main

Each variable is a list of `name:token` pairs, with commas between them. Use long random tokens.
It listens on `HOST` and `PORT` (127.0.0.1:8080), and keeps its data in the folder `DATA` (data).

In another shell, Olena opens an account, an intruder uses her session, and staff unwind that:

```sh
olena=127.0.0.1:8080/customers/olena
staff() { curl -s -w '\n' -H 'Authorization: Bearer [REDACTED]' "$@"; }
web() { curl -s -w '\n' -H 'Authorization: Bearer [REDACTED]' "$@"; }

staff $olena/credentials --json '{"id":"passport","kind":"identity_document"}'
staff $olena/credentials --json '{"id":"pw","kind":"password","proofs":["passport"]}'
staff $olena/credentials --json '{"id":"sim","kind":"phone","detail":"+380671234567","proofs":["passport"]}'
web $olena/credentials --json '{"id":"s1","kind":"session","proofs":["pw","sim"]}'
web $olena/credentials --json '{"id":"tablet","kind":"device","proofs":["s1"]}'

sleep 1; theft=$(date -u +%FT%TZ)
web $olena/credentials --json '{"id":"burner","kind":"phone","detail":"+380501111111","proofs":["s1"]}'
web $olena/credentials --json '{"id":"codes","kind":"recovery_codes","proofs":["s1"]}'

staff "$olena/preview?stolen=s1&from=$theft&from=2022-02-24T00:00:00Z"
staff $olena/thefts --json '{"stolen":["s1"],"from":"'$theft'"}'
web $olena/credentials   # passport, pw, sim and tablet

staff $olena/holds --json '{"ids":["pw","sim"]}'   # Neither can be used to sign in,
staff $olena/releases --json '{"all":true}'        # until this.
```

### Floods
**The bank's own systems have to limit the rate of a customer's changes.** This service doesn't, and
it keeps every change in memory, even one that's undone. A takeover that fills the quota of 100,000
with the largest changes adds about 180 MB for good, or more with sign-outs and used-up sheets,
which the quota doesn't count. From the seventh of those on one customer, or sooner with such
endings, their history can't be shown, previewed or unwound (507 or 413). A server that's out of
memory refuses every customer's sign-ins, and may refuse a large report.

A caller may use any number of `Idempotency-Key`s. Each is kept for a day with its reply, in memory
and on disk, even across a restart. That's about 300 bytes for a sign-in, or 300 MB for a million
writes a day. A longer key or reply takes more, up to about 1 MB for a report, a hold or a release.
Allow for them in `STET_MEMORY`, since memory counts as full at three quarters of that.

A release of `all` is one write, of at most 64 MiB. That's room for a whole quota of the longest
addresses. If staff have held more than that for one customer, over several takeovers, it may get
413, and they then have to release some by `ids` first.

## Routes

| Route | Who | What it does |
|-|-|-|
| `POST /customers/:c/credentials` | any | Adds `{id, kind, detail, proofs}`. A sign-in adds a session |
| `POST /customers/:c/credentials/:id/revocations` | any | Revokes it, with `{proofs, used_up}`, and gives `{number, at, ended_sessions}`. A session needs no proof, and can be ended once |
| `GET /customers/:c/credentials` | any | Lists the credentials and contact details that are `active`, and those that are `held` |
| `GET /customers/:c/credentials/:id` | any | Says whether one `is_active`, and whether it `is_held` |
| `GET /customers/:c/history` | staff | Lists each change with its proofs and `ended_sessions`, newest first |
| `GET /customers/:c/preview?stolen=&from=&hold_exposed=&out_of_reach=` | staff | Gives an `outcome` and a `sign_in` for each `from`, and saves nothing |
| `POST /customers/:c/thefts` | staff | Reports `{stolen, from, hold_exposed}`, and unwinds it |
| `GET /customers/:c/thefts` | staff | Lists the reports, and what each did |
| `POST /customers/:c/holds` | staff | Holds `{ids}` or `{"all":true}`, and gives `active` and `held` |
| `POST /customers/:c/releases` | staff | Releases `{ids}` or `{"all":true}`, and gives the same |
| `GET /customers/:c/holds` | staff | Lists each hold and release as `{at, recorded_by, action, ids}`, oldest first |
| `GET /customers/:c/sign-in?out_of_reach=` | staff | Says how the customer could sign in now |
| `GET /policy`, `PUT /policy` | any, staff | Shows or replaces the policy |
| `GET /healthz` | public | Says that the server is up |

- **Kinds** are `identity_document`, `password`, `phone`, `email`, `address`, `recovery_codes`,
  `device` and `session`. `detail` is a contact's number or address, or else an optional label.
- **Revoking a device** also ends each active or held session that had it among its proofs, even if
  the device is held or no longer active. What those sessions added is kept. `ended_sessions` has
  their ids in order of addition, and is empty for any other change. If a report undoes the
  revocation, they stay ended. A revocation that an older build stored ended none, so revoke the
  device again to end them.
- **`used_up: true`** ends a sheet of codes for good. It needs no proof, though any that are given
  are checked and recorded, and the history shows a revocation that `needed` `[[]]`. It's accepted
  once for each sheet, active or not, and then gets 409 `already_ended`. Any other kind of
  credential gets 422 `not_a_sheet`.
- **A confirmation** is the addition of a contact whose number or address is active at that moment.
  It *confirms* the id that it displaces.
- **A proof is tainted** if its id had been stolen by then. It's also tainted if its addition is
  undone, unless that confirms an id that wouldn't itself have been a tainted proof then.
- **The policy** lists the ways to authorize each change. `[["device"],["password","phone"]]` means
  a device, or both a password and a phone.
- **A hold** covers a contact's number or address under every id. `ids` may name any credential,
  active or not, but an identity document (422 `not_holdable`). `all` holds all that's active except
  those, and in a release it lifts every hold. In the record, `ids` is as it was sent, or null for
  `all`.
- **A credential is held** if it's on hold and would otherwise be active. Presenting it gets 422
  `held_proof`, so leave it out of the proofs when you end a session or use up a sheet. Adding a
  number or an address that's on hold gets 409 `on_hold`.
- **An outcome** has what's `removed` (sessions too), `restored`, left `active` and left `held`, and
  the numbers of the `undone_changes`.
- **`exposed`** lists what's left that the intruder may have as well, so consider holding it, or
  adding it to `stolen`. That's each of these:
  - What was presented in a change with a tainted proof, or to add a credential that's stolen from
    the time of its addition or earlier.
  - A contact with the number or address of one in `stolen`.
  - A contact that's restored, if an earlier report named its number or address under any id.
  - A session that was opened with a device that this report or an earlier one names as stolen,
    whenever it was opened.
  - What was validly added at or after this request's `from`, if its exposed proofs would alone have
    been enough. A proof counts if it's listed, or would be if it were left, so this follows any
    chain, even through a session that has ended. One under an undone confirmation also counts if
    the id that it confirmed does. This rule lists no identity document, and counts none as a proof.
    **It may list what she added herself,** which staff can then release. **It misses what needed a
    proof that isn't exposed.**
- **`hold_exposed: true`** has a report also hold all that it lists as `exposed`, except identity
  documents, and add those ids to the record. A number that was validly added again after the
  intruder presented it isn't `exposed` for that, so hold it by its id if in doubt.
- **A stolen number that's added again after the theft is kept,** since the history can't tell a SIM
  that she got back from one that she confirmed unawares. It's exposed for that reason only by a
  request that has one of its ids in `stolen`, or that restores it. So act on the first warning.
- **A contact that's added** is matched with the stored ones by today's way of comparing them,
  whichever build saved them. But if older builds have already stored two ids of one email or
  address as different contacts, those stay apart, so name both in a hold, a revocation or a report.
  A hold on either stops it being added again. Otherwise the new id is the same contact as the one
  that's active, or else as the later one.
- **A `sign_in`** lists the `ways` that are left, each with its `reach`: `anywhere`, `with_roaming`
  (it needs a text to a +380 number) or `at_a_branch`. `best_reach` is null if there's no way.
  `out_of_reach` names what the customer doesn't have with them.
- Repeat a query's parameter to give several values, and write a time's `+` as `%2B`. The history,
  the reports and the record of holds come in pages: pass `next` as `cursor`. To retry a write
  safely, send an `Idempotency-Key`. If the reply to a report, a hold or a release was over about
  1 MB, its retry gets 409 `already_done` instead. An error is `{error, message}`.

## What's proved, and what isn't

### Proved
**Of each preview and report** (src/promises.stet, src/meaning.stet, src/reporting.stet). Both use
the customer's whole history, all of their earlier reports and nobody else's, and just the
credentials and the time that were asked for. A change was made *validly* if its untainted proofs
were enough, whoever made it. Times are those in the history. In this first list, a held credential
counts as active, except in the last line.
- A credential survives only if it was validly added. One with no untainted proof never survives,
  except an identity document, which is removed only if it's reported stolen.
- An active credential that was validly added, and isn't itself stolen, is kept.
- A contact that was validly added stays an untainted proof through any run of confirmations,
  whoever made them, until the time from which it's reported stolen. One that was never validly
  added is tainted however often it's confirmed.
- An earlier theft time removes every credential that a later one does.
- Nothing that was validly revoked or replaced is restored. What she revoked with just a stolen
  session, after the theft began, may be.
- A stolen id, a session and an identity document are never restored. So a session that ended with
  its device stays ended, even if that revocation is undone.
- Once a sheet of codes is recorded as used up, that's never undone and the sheet never works.
- A stolen contact stops working, whichever of its ids is named, unless it was added again after the
  theft began. That's checked on every call, and a report that would miss an id is refused.
- A change from before the theft isn't undone, and the report doesn't remove what it added, unless
  that's what was stolen.
- It never leaves two phones, emails, addresses, passwords or sheets of codes.
- Of what's left active, `exposed` lists just these:
  - What was presented in a change with a tainted proof, or to add a credential that was stolen from
    the start. For a contact, that covers the id that was presented and earlier ones.
  - A contact that this request reports under another id. So if this report leaves something in its
    `stolen` working, it says so.
  - A contact that it restores, and that any report names under any id.
  - A session that was opened with a device that any report names as stolen.
  - What was validly added since this request's time with enough exposed proofs, as described above.
- What's left is in `held` just if it was on hold, or `hold_exposed` was asked for and it's exposed
  and isn't an identity document. The rest is in `active`.

**Of every write, by any route** (`State.rules` in src/state.stet):
- The table of active credentials has just those that work according to the history and the
  reports, holds aside (src/validity.stet). Each of those is read as held if it's on hold under any
  id, and as active otherwise.
- A change is stored with what its line of the policy asked at the time. Only an identity
  document, the end of a session and a used-up sheet need no proof, and they never need one. Nothing
  but a sheet is used up.
- A change is never backdated, and changes, reports and the record of holds are never edited or
  removed.
- A hold begins only in a write that records a hold for that customer, and ends only in one that
  records a release. An identity document is never put on hold.
- Only a caller with the staff's role reports a theft, holds, releases, sets the policy, or adds or
  revokes an identity document. The routes for histories, previews, reports and holds ask for that
  role.

**Of an addition, a revocation or a report that's accepted** (src/recording.stet, src/reporting.stet):
- A change is stored with just the proofs that were presented, which were enough, and all active
  and not held.
- An addition confirms an id just if the same contact worked under that id at the time.
- What's added is active and isn't on hold, and what's revoked is neither active nor held.
  Nothing else starts to work, and nothing else stops but what's displaced, is the same contact, or
  is a session that was opened with the revoked device.
- After a device is revoked, no session that was opened with it is active or held. The change is
  stored with just the sessions that it ended, in order of addition, and any other change with none.
- After a report, what's active and what's held are just what its outcome says. None of the three
  lifts a hold.
- No other customer's history, reports, holds or active credentials change.

**Of a hold or a release that's accepted** (src/holding.stet):
- It holds or releases just the credentials that it names, under all of their ids. `all` holds just
  what's active and isn't an identity document, or lifts every one of the customer's holds.
- It adds one entry to the record, with its time, its caller and its `ids`. It changes nothing else
  that's stored, so it costs the customer no credential and none of their quota.
- A release makes nothing active but what was held, and a release of `all` makes all of that active.

**Of the ways to sign in,** given the credentials at hand (src/sign_in_promises.stet): they're just
those of the policy's that the customer can complete, and `best_reach` is null just if there's none.
If it's `anywhere`, some way needs neither an identity document nor a +380 number.

### Where the proofs stop
- A stolen number that was validly added again after the theft began isn't stolen under its new id,
  until staff report that id too. What was done with it is kept.
- Two contacts are the same only if they're spelled alike, as NOTES.md says. A hold, a revocation or
  a report misses another spelling, such as an email with a dot at its end.
- To the proofs, the same contact means the same stored name. An addition is checked, on every call,
  to take no name but its own or that of the same contact. Finding that name is only tested.
- The proofs take the store's word for what its tables do.
- That the table of active credentials is right is proved of a new store, and from each write to the
  next. Nothing checks it of data that was saved before, or edited by other means. The claims about
  which credentials work, and the promises about sessions, documents, confirmations, used-up sheets
  and the past, all rest on it.
- They don't say that a valid request is accepted, or that nothing panics.
- They stop at the functions that the handlers call, apart from those about every write and roles.

### Checked as it runs
A write is refused unless each change is later than the last and comes after its proofs, no id is
used twice, and no sheet is used up twice. A request panics, and saves nothing, if a history has a
gap or a new row of the active table would overwrite another.

### Only tested
- **Against a plain model** (src/model.tests), with two customers, every kind and changing policies:
  which changes and holds are accepted, and the replies about credentials, the history, previews,
  reports, holds and sign-in. That covers what each handler passes on, gathering the credentials at
  hand so that none is held, the entry that a report adds to the record, and the ids in
  `ended_sessions`. The longer stories begin under a build that gave every contact another name.
- **With random intruders** (src/recording.tests): a report gives back all of the quota of changes
  that they used, and if they only add her contacts again, it undoes nothing of hers. If they have
  her tablet, or her password and her number, one with `hold_exposed` leaves them nothing active.
- **By examples:** how contacts are compared, which token has which role, that only staff present an
  identity document, the refusal of a future time, the limits, the list of reports, the codes
  of refusals, and crashes and races.
- **On the built server,** test/largest.py tests the quotas. On its 100,000 changes, a report takes
  about 0.2 s, and a preview of ten times about 1 s, even after 2,000 earlier thefts.
  test/signed_out.py unwinds the most that one takeover can record, which is 200,000 changes.
  test/confirmed.py unwinds a run of 90,000 confirmations, which is no slower. test/held.py holds
  all that the quotas allow, and lifts 95,000 holds in about 0.5 s. test/lost_devices.py revokes
  devices with nearly 5,000 sessions each, in under 0.1 s, and an inactive one when the history is
  full. test/before_confirmations.py opens data from before there were confirmations, test/before_holds.py from
  before there were holds, and test/before_sign_out.py from before devices were signed out.
  test/old_contacts.py adds contacts again that an early build compared in another way.
  test/many_keys.py sends over 100,000 writes with keys, and retries two after a restart.
