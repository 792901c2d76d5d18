# Notes

README.md defines the words. The rules that must always hold are in the customer's voice.

## Rules that must always hold
1. A credential survives only if its untainted proofs would have been enough when it was added.
2. What I set up without the stolen credential's help, I keep. A confirmation of my number doesn't
   cost me what I later do with it, unless the number is reported stolen.
3. An earlier theft time never removes fewer of the credentials that worked just before the report.
   It may also restore more.
4. Nothing that I validly revoked or replaced is restored. A stolen credential, a session that has
   ended and a sheet of codes that's used up never work again.
5. Actions from before the theft stay untouched.
6. The history and the record of holds are never rewritten, and only staff can unwind a history.
7. A credential is active just if it works and isn't on hold under any id. A hold lasts until staff
   release it.
8. A hold that's released costs me nothing, and a release never brings back what was revoked,
   replaced or removed.
9. Once I revoke a device, no session that had it among its own proofs works, whether or not it was
   needed. That costs me nothing but the device and those sessions. README.md has the one exception,
   for a revocation that an older build stored.
10. Another customer's changes, reports and holds never affect my credentials, or get my sign-in or
    revocation refused, short of full memory.
11. A preview shows what the same report would do at that moment.
12. Staff are told of each working credential that's exposed by README.md's five rules, and of just
    the ways to sign in that I have the active credentials for.
13. After a report with `hold_exposed`, nothing is active that was added since the theft with only
    exposed proofs, identity documents aside.
14. A report gives me back all of the quota that the intruder used.
15. A contact is the same as itself, whenever it was saved. README.md has the one exception, for ids
    that an older build stored as two contacts.

## Other rules

### Changes
- A customer exists once staff record an identity document. Only staff present one, and one can be
  reported stolen like any other credential.
- An id has 1 to 64 ASCII letters, digits, hyphens or underscores. A customer's credential id is
  never used again.
- A phone number has to be in international form, with 7 to 15 digits. Emails and addresses are
  compared without regard to case or to how an accent is encoded, and addresses without regard to
  extra spaces of any kind.
- An address is never a proof. The first policy lets one session add a phone, codes or a device.
- The service stamps each change with its own clock, at least 1 ms after the customer's last.
- A credential that no longer works can still be revoked, which keeps it from being restored. That
  includes a sheet, before or after it's used up. A session can't, since it's never restored: that
  gets 409 `already_ended`, which the bank can take as done.
- Revoking a contact covers every id that its number or address has had so far.
- Nothing expires here. The bank revokes a session that times out, and says when a sheet of codes is
  used up.
- Neither quota stops a report, a hold, a release, a `used_up` revocation, the revocation of a
  working credential, or that of a device that still has a session to end.

### Reports
- A theft's time can't be in the future, but it can be before the credential was added. A change at
  exactly that time counts as after it.
- A report unwinds the history as it is then, even if that has grown since the preview.
- Reporting a contact covers the id that's named and earlier ones. If it was given a later id before
  the theft, a report that leaves that out gets 422 `old_id`.
- Only staff decide what was stolen, so being exposed doesn't taint a proof. An intruder who has her
  password and her number keeps the sessions that they open with those, even after confirming the
  number, until staff report one of the two.
- A report restores a password, a sheet of codes or a device as it does a contact. A restored device
  can be used to sign in again, and its undone revocation still lists the sessions that it ended.
- A confirmation is undone like any other change, and the id that it confirmed is then restored. No
  report alters which id that was.
- A stored report keeps the outcome that it had. One from before holds has nothing `held`.

### Holds
- A held credential can be displaced, revoked, ended or used up, and a report lists it as `removed`,
  `restored` or `exposed` like any other. What displaces it isn't held.
- A hold stays on a credential that no longer works, so a report may restore one as held.
- Holds and releases aren't changes, so they taint nothing and aren't in the history. Holding twice
  is the same as holding once, and releasing what isn't on hold is accepted.
- `hold_exposed` holds even what staff released before, and what only an earlier report exposed. Its
  entry in the record includes what was on hold already.
- Of several bad `ids`, the first decides the error. A null for `ids` or `all` gets 400, and so does
  `"all":false` beside `ids`.
- `on_hold` comes after every other refusal of an addition. A held address that's presented gets
  `held_proof`, and a credential that's on hold but doesn't work gets `inactive_proof`.
