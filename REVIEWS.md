# Reviews

## 2027-01-09, of 4e020cf
One small bug, and none in the unwinding itself. The first of the owner's questions matters more.

**Tried,** all on the built server:
- 600 random stories of 70 steps, with about 2,450 reports, against a separate model. Every
  acceptance, outcome, preview, hold and `ended_sessions` agreed.
- A stranger and a system on staff's routes, retries with a key (also after a restart), sign-ins and
  additions that race a revocation or a report, kills while busy, two servers on one folder, and
  data that's cut short. That's refused, except that after a kill a cut last write is dropped, with
  a line in the log.
- Odd times, JSON, queries, cursors and Unicode. Full quotas with the widest policy and with labels
  of control characters, where no request took 2 s.

The cases below start from these changes, under the first policy. Proofs are in brackets, and "from
6" means from the time of change 6.

0 `passport`; 1 password `pw` [passport]; 2 phone `sim`, +380671234567 [passport]; 3 session `s1`
[pw, sim]; 4 device `tablet` [s1]; 5 session `t1` [tablet].

### Bug
**A release of `all` can be refused within one quota (minor).** Add 99,000 addresses [s1], each of
six digits and 123 times U+1D160, which is 498 bytes. Hold them by `ids`, and release `all`.
- Right: 201, since README.md says that there's "room for a whole quota of the longest addresses".
- Seen: 413 `too_large`. With 99,990 addresses of 500 bytes in Greek letters it gets 201. Staff are
  unlikely ever to hold so many.

### For the owner to decide
README.md, NOTES.md or a ticket allows each of these, but each could hurt a customer. Worst first:

1. **A report can restore a number that staff reported stolen, and they're never warned.** Unaware
   that her SIM was swapped, she confirms it: 6 phone `sim2`, the same number [t1]. The intruder
   adds 7 phone `burner` [s1]. Staff report `sim` from 6, and then `s1` from 6, both with
   `hold_exposed`. The first removes and exposes nothing. The second restores `sim2` as active, and
   exposes and holds nothing. A session [pw, sim2] then gets 201. In the other order, or in one
   report, `sim2` is exposed and held. A ticket said that earlier reports don't count, but README.md
   says to "act on the first warning", and here there's none. Rule 11 in NOTES.md promises one.
   Should a report expose a number that it restores, if that was ever reported?
2. **After such a confirmation, the intruder keeps what they do with the stolen number.** 6 `sim2`
   as above; 7 session `x` [pw, sim2]; 8 device `theirs` [x]. Report `sim` from 6, with
   `hold_exposed`. `sim2` is held, but `x`, `theirs` and `pw` stay active and aren't exposed. Staff
   have to report `sim2` too.
3. **Reporting a signed-in tablet leaves the thief signed in.** 6 email `mail` [s1]; 7 device
   `theirs` [t1]. Report `tablet` from 6, with `hold_exposed`. Only `tablet` is removed, nothing is
   exposed, and `t1` then adds a phone. The last ticket asks for this, but a report now does less
   than a revocation. Should such sessions be `exposed`?
4. **Her own revocation is undone if she made it in the stolen session.** She revokes her lost
   `tablet` [s1] as change 6. Report `s1` from 6, with `hold_exposed`. The tablet is restored, isn't
   held, and can open a session. Only `restored` shows it.
5. **A number that the intruder presented isn't exposed once she confirms it.** 6 email `mail`
   [s1, sim]; 7 `sim2`, the same number [t1]. Report `s1` from 6, with `hold_exposed`. `sim2` stays
   active, and nothing is exposed.
6. **A hold of `all` doesn't cover what a report then restores.** 6 phone `burner` [s1]. Hold `all`,
   and report `s1` from 6. `sim` is active, while `pw`, `tablet` and `t1` are held.
7. **A held contact can be added again in another spelling.** With `a@ukr.net` on hold, these get
   201: `a@ukr.net.`, `<a@ukr.net>`, and the same with a soft hyphen or a full-width letter. So do a
   domain's `xn--` form, and an address with ’ for ' or with a zero-width space.
8. **After a flood, a theft time from the clock undoes earlier changes.** After 99,000 quick
   changes, her device `hers` [t1] was stamped 90 s ahead. A preview of `t1`, from a clock time that
   was a second or two after she added it, removed it.
9. **A report doesn't undo an intruder's `used_up`, or give back the sessions that they ended.** 6
   sheet `codes` [t1]; 7 `codes` is used up [s1]. Report `s1` from 7, and nothing is restored.
   Abroad, that sheet may have been her only way in.
