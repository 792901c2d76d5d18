# Notes

## Rules that must always hold
1. A credential survives only if its untainted proofs would have been enough when it was added.
2. What I set up without the stolen credential's help, I keep.
3. An earlier theft time never removes fewer credentials.
4. Nothing that I validly revoked or replaced is restored.
5. Actions from before the theft stay untouched.
6. A stolen credential never works again, and nor does a session that has ended.
7. The record of who proved what is never rewritten, and only staff can unwind it.
8. A credential is active just if it works according to the history and the reports, and isn't on
   hold. If it would work but is on hold, it's held.
9. One customer's changes, reports and holds never affect another's credentials.
10. A preview shows what the same report would do at that moment.
11. Staff are told of each active or held credential that was presented in a change with a tainted
    proof, or to add one that was stolen from the start, of each contact that they report and that's
    left under a later id, of each that they ever reported and that's restored, of each session
    that's left and was opened with a stolen device, and of just the ways to sign in that the
    customer has the active credentials for.
12. A report gives me back all of the quota that the intruder used.
13. Adding my active number again doesn't cost me what I later do with it, unless it's reported
    stolen.
14. A sheet of codes that's used up never works again.
15. Nothing that's on hold works, under any id, until staff release it.
16. A hold that's released costs me nothing, and a release never brings back what was revoked,
    replaced or removed.
17. The record of holds and releases is never rewritten.
18. Once I revoke a device, no session that was opened with it works.
19. Revoking a device costs me nothing but the device and those sessions.
20. Another customer's activity never gets my sign-in or revocation refused, short of full memory.
21. After a report with `hold_exposed`, nothing works that was added since the theft with only
    exposed proofs, identity documents aside.
22. A contact is the same as itself, whenever it was saved. README.md has the one exception, for ids
    that an older build stored as two contacts.

## Other rules
- Staff set the policy that says what's "enough", and each change keeps a copy of what it needed.
  The first policy lets one session add a phone, codes or a device.
- "Never removes fewer" is about the credentials that worked just before the report. An earlier time
  can also restore more, so the customer may be left with more than a later time would leave.
- A report restores a password, a sheet of codes or a device that the intruder displaced or revoked,
  as it does contact details. The sessions that ended with that device stay ended, by rule 6, and
  the undone revocation still lists them. The customer can sign in with the device again.
- A session was opened with a device if that was among its own proofs, needed or not. Revoking the
  device ends those that are active or held, even if the device itself is held or no longer active.
- A revocation that was stored before devices were signed out ended no sessions, so rule 18 isn't
  about it. Revoking the device again ends them.
- Only staff decide what was stolen. A credential that the intruder presented beside a stolen one
  still counts as untainted, and is `exposed`.
- A credential is stolen from the start if it counts as stolen from the time of its own addition or
  earlier, by any report. The proofs of that addition are `exposed`, and nothing more is tainted.
- A proof under an undone confirmation is exposed if the id that it confirmed is. Otherwise an
  intruder who phished her could hide a session by confirming her number before they sign in again.
- A contact that only an earlier report named, and that this one doesn't restore, isn't an exposed
  proof for that reason, whether or not it's left.
- A held credential can't be presented or used to sign in. For every other rule, it counts as
  active. So it can be displaced, revoked, ended or used up, it fills the quota, and a report lists
  it as `removed`, `restored` or `exposed`. What displaces it isn't held.
- A hold stays on a credential that's no longer active, so a report may restore one as held, and a
  number that's on hold can't be added again. `all` only holds what's active at that moment.
- Holds and releases aren't changes. They taint nothing, aren't in the history, and no quota counts
  or stops them. Holding twice is the same as holding once, and releasing what isn't on hold is
  accepted.
- An identity document can't be held or released. Of several bad `ids`, the first decides the error.
  A null for `ids` or `all` gets 400, and so does `"all":false` beside `ids`.
- `on_hold` comes after every other refusal of an addition. A held address that's presented gets
  `held_proof`, and a credential that's on hold but wouldn't be active gets `inactive_proof`.
- `hold_exposed` holds even what staff released before, and what only an earlier report exposed. Its
  entry in the record includes what was on hold already.
- A stored report keeps the outcome that it had. One from before holds has nothing `held`.
- A report can't be withdrawn, or its time moved later, so preview first. Another report can move
  the time earlier.
- The service stamps each change with its own clock, at least 1 ms after the customer's last, so a
  change can't be backdated. One at exactly a theft's time counts as after it. After a burst of
  changes, or if the clock is set back, the stamps run ahead of it, so take a time from the history.
- A theft's time can't be in the future. It can be before the credential was added.
- A report unwinds the history as it is then, even if that has grown since the preview.
- A customer exists once staff record an identity document. Only staff add, present or revoke one,
  and adding or revoking one needs no proof. One can be reported stolen like any other credential.
- A customer has one password, phone, email, address and sheet of codes. A new one displaces the
  last.
- A confirmation is undone like any other change, and the id that it confirmed is then restored. No
  report alters which id that was. Additions that were stored before there were confirmations
  confirm nothing.
- An intruder who really has her number and her password keeps the sessions that they open with
  those, even after confirming the number, until staff report one of the two. If both are exposed,
  so are the sessions since the report's time.
- A proof has to be active when it's presented. An address is never a proof.
- A customer's credential id is never used again.
- A credential that's no longer active can still be revoked, which keeps it from being restored. A
  session can't, since it never is: that gets 409 `already_ended`, which the bank can take as done.
- Revoking a contact covers every id that its number or address has had so far. Reporting one covers
  the id that's named and earlier ones, so a number that the customer got back and added again is
  kept. If it was given a later id before the theft, a report that leaves that out gets 422
  `old_id`. A contact that was presented in a change with a tainted proof is `exposed` under that id
  and earlier ones.
- Phone numbers have to be in international form. Emails and addresses are compared without regard
  to case or to how an accent is encoded, and addresses without regard to extra spaces of any kind.
- Nothing expires here. The bank revokes a session that times out, and says when a sheet of codes is
  used up. Other revocations of a sheet are accepted before and after that, as for any credential.
- A customer may have 5,000 active credentials before another device, session or document is
  refused, and 100,000 changes, apart from undone ones, the ends of sessions and `used_up`
  revocations. Neither quota stops a report, a `used_up` revocation, the revocation of an active
  credential, or that of an inactive device that still has a session to end.
- The ways to sign in don't allow for the quotas, so a customer at a quota is shown ways that are
  then refused. If an intruder filled the quota, the report frees it.
- One request may have 16 proofs, 20 stolen credentials, 10 starting times, 100 credentials that are
  out of reach and 100 to hold or release. A detail may have 500 bytes.
