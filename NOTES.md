# Notes

## Open questions
The spec is a short brief. These are the choices that its owner should confirm.

- **What is "enough"?** The spec gives no policy. Staff set one, and each change keeps a copy of
  what it needed. The first policy lets one session add a phone, codes or a device, as in the spec.
- **Does "never removes fewer" count what's restored?** We take it to be about the credentials that
  worked just before the report. An earlier time can also restore more, so the customer may be left
  with more than a later time would leave.
- **Is more than contact details restored?** Yes: so is a password, a sheet of codes or a device
  that the intruder displaced or revoked. A session that has ended never is.
- **Was a credential stolen if the intruder presented it beside a stolen one?** Only staff decide
  that. It still counts as untainted, and previews and reports point it out.
- **Can a report be withdrawn, or its time moved later?** No, so preview first. Another report can
  move the time earlier.

## Rules that must always hold
1. A credential survives only if its untainted proofs would have been enough when it was added.
2. What I set up without the stolen credential's help, I keep.
3. An earlier theft time never removes fewer credentials.
4. Nothing that I validly revoked or replaced is restored.
5. Actions from before the theft stay untouched.
6. A stolen credential never works again, and nor does a session that has ended.
7. The record of who proved what is never rewritten, and only staff can unwind it.
