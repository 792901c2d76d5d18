# Reviews

## 2027-01-09, of 4e020cf
One small bug, and none in the unwinding itself. The first of the owner's questions matters more.

**Tried,** all on the built server:
- 600 random stories of 70 steps, with about 2,450 reports, against a separate model. Every
  acceptance, outcome, preview, hold and `ended_sessions` agreed.
- A stranger and a system on staff's routes, retries with a key (also after a restart), sign-ins and
  additions that race a revocation or a report, kills while busy, two servers on one folder, and
  data that's cut short. That's refused, except that after a kill a cut last write is dropped, with
  a line in the log.
- Odd times, JSON, queries, cursors and Unicode. Full quotas with the widest policy and with labels
  of control characters, where no request took 2 s.

The cases below start from these changes, under the first policy. Proofs are in brackets, and "from
6" means from the time of change 6.

0 `passport`; 1 password `pw` [passport]; 2 phone `sim`, +380671234567 [passport]; 3 session `s1`
[pw, sim]; 4 device `tablet` [s1]; 5 session `t1` [tablet].

### Bug
**A release of `all` can be refused within one quota (minor).** Add 99,000 addresses [s1], each of
six digits and 123 times U+1D160, which is 498 bytes. Hold them by `ids`, and release `all`.
- Right: 201, since README.md says that there's "room for a whole quota of the longest addresses".
- Seen: 413 `too_large`. With 99,990 addresses of 500 bytes in Greek letters it gets 201. Staff are
  unlikely ever to hold so many.

### For the owner to decide
README.md, NOTES.md or a ticket allows each of these, but each could hurt a customer. Worst first:

1. **A report can restore a number that staff reported stolen, and they're never warned.** Unaware
   that her SIM was swapped, she confirms it: 6 phone `sim2`, the same number [t1]. The intruder
   adds 7 phone `burner` [s1]. Staff report `sim` from 6, and then `s1` from 6, both with
   `hold_exposed`. The first removes and exposes nothing. The second restores `sim2` as active, and
   exposes and holds nothing. A session [pw, sim2] then gets 201. In the other order, or in one
   report, `sim2` is exposed and held. A ticket said that earlier reports don't count, but README.md
   says to "act on the first warning", and here there's none. Rule 11 in NOTES.md promises one.
   Should a report expose a number that it restores, if that was ever reported?
2. **After such a confirmation, the intruder keeps what they do with the stolen number.** 6 `sim2`
   as above; 7 session `x` [pw, sim2]; 8 device `theirs` [x]. Report `sim` from 6, with
   `hold_exposed`. `sim2` is held, but `x`, `theirs` and `pw` stay active and aren't exposed. Staff
   have to report `sim2` too.
3. **Reporting a signed-in tablet leaves the thief signed in.** 6 email `mail` [s1]; 7 device
   `theirs` [t1]. Report `tablet` from 6, with `hold_exposed`. Only `tablet` is removed, nothing is
   exposed, and `t1` then adds a phone. The last ticket asks for this, but a report now does less
   than a revocation. Should such sessions be `exposed`?
4. **Her own revocation is undone if she made it in the stolen session.** She revokes her lost
   `tablet` [s1] as change 6. Report `s1` from 6, with `hold_exposed`. The tablet is restored, isn't
   held, and can open a session. Only `restored` shows it.
5. **A number that the intruder presented isn't exposed once she confirms it.** 6 email `mail`
   [s1, sim]; 7 `sim2`, the same number [t1]. Report `s1` from 6, with `hold_exposed`. `sim2` stays
   active, and nothing is exposed.
6. **A hold of `all` doesn't cover what a report then restores.** 6 phone `burner` [s1]. Hold `all`,
   and report `s1` from 6. `sim` is active, while `pw`, `tablet` and `t1` are held.
7. **A held contact can be added again in another spelling.** With `a@ukr.net` on hold, these get
   201: `a@ukr.net.`, `<a@ukr.net>`, and the same with a soft hyphen or a full-width letter. So do a
   domain's `xn--` form, and an address with ’ for ' or with a zero-width space.
8. **After a flood, a theft time from the clock undoes earlier changes.** After 99,000 quick
   changes, her device `hers` [t1] was stamped 90 s ahead. A preview of `t1`, from a clock time that
   was a second or two after she added it, removed it.
9. **A report doesn't undo an intruder's `used_up`, or give back the sessions that they ended.** 6
   sheet `codes` [t1]; 7 `codes` is used up [s1]. Report `s1` from 7, and nothing is restored.
   Abroad, that sheet may have been her only way in.

## 2027-01-09, of d0fb14f
One bug, which only affects data that the earliest builds saved. The first of the owner's questions
is likelier to matter. The cases start from changes 0 to 5 above.

**Tried,** on the built server, where the last review didn't look:
- One folder, taken through five older builds to this one, with 180 random stories and about 1,750
  reports. Each upgrade kept every history and report, and what's active agreed with a replay. The
  older builds then refuse the folder, and do it no harm.
- 150,000 customers, with a kill and a restart. Eight previews at once with a report, on 200,000 of
  the largest changes: another customer's sign-in and sign-out took 2.6 s at worst.
- Full memory, a limit on the files' size, and a folder that's reached through a link or replaced
  while in use. Writes were refused cleanly, and I found nothing lost after a restart.
- Pages that are read during writes, 101 large reports, the longest preview query, a policy that
  changes within a story, and odd paths, policies and lists of tokens.
- A report that restores 49,900 devices. With labels of 500 bytes, a preview of ten times gets 507
  and asks for fewer. One time works, and so does the report.

### Bug
**After an upgrade, some stored contacts aren't the same as themselves.** With the build of 246119b,
which is from before 550f9d8, record changes 0 to 5 and 6 email `c1`, `οδυσσέας@example.gr` [s1].
Open that data with this build. In each case below, `c2` has exactly the same bytes as `c1`.

| Then | Right | Seen |
|-|-|-|
| 7 `c2` [s1]; 8 device `z` [t1]. Report `c1` from 8, with `hold_exposed` | 422 `old_id`, by NOTES.md | 201. Nothing is removed, exposed or held, so the stolen email goes on working with no warning |
| Hold `c1`, and add `c2` [s1] | 409 `on_hold`, by rule 15 | 201 |
| 7 `c2` [s1]; 8 she revokes `c2` [t1]. Report `s1` from 7 | Nothing is restored, by rule 4 | `c1` is restored, and active |
| 7 `c2` [s1]; 8 password `pw2` [sim, c2]. Report `s1` from 7 | `pw2` is kept, by rule 13 | `pw2` is removed, and `pw` restored |

It's the same for `андрій@пошта.укр` with its й sent as и and U+0306. The first three also happen to
the address `Київ, вул. Хрещатик, 1` with U+00A0 or U+202F after `вул.`. If this build records `c1`,
all the answers are right, as they are for an old `Олена@пошта.укр`. The message of 550f9d8 says
that stored contacts keep their names, but neither README.md nor NOTES.md warns of it.

### For the owner to decide
These are besides the last review's nine, and worst first.

1. **One customer's flood stops sign-ins and revocations for the others.** README.md says to send
   an `Idempotency-Key`, and the server library allows each caller 100,000 of those a day. The whole
   web bank is one caller. After it sent 99,990 addresses for Olena and 10 sign-ins for Taras, each
   with a key, it got 429 `too_many` for his next sign-in and for revoking his tablet. Ending his
   session got that too, even after a report and a restart, but got 201 without a key. A busy day
   would do the same with no intruder, and README.md doesn't give the limit. Should it be raised?
2. **A stolen passport can leave the intruder a way in, with no warning.** At a branch, they have
   staff add 6 identity document `id2` [passport]; then 7 session `x` [id2]; 8 device `theirs` [x].
   Report `passport` from 6, with `hold_exposed`. Only `passport` is removed, nothing is exposed,
   and `theirs` opens a session. Should a document that was added with a tainted proof be `exposed`?
3. **`hold_exposed` leaves the intruder's other sessions working.** 6 session `x` [pw, sim]; 7
   session `y` [pw, sim]; 8 device `theirs` [y]. Report `x` from 6, with `hold_exposed`. `pw` and
   `sim` are held, but `y` and `theirs` aren't exposed, and `y` then adds a phone.
4. **An intruder who puts her number back can have her lost tablet restored.** 6 phone `burner`
   [s1]; 7 `sim2`, her own number [s1]. She sees nothing wrong: 8 session `s2` [pw, sim2]; 9 she
   revokes `tablet` [s2]. Report `s1` from 6, with `hold_exposed`. The tablet is active again and
   opens a session, while her `pw` and `sim` are held. A ticket says that `sim2` confirms nothing,
   but the harm is the one that it set out to mend, and the intruder needs just one more change.
5. **An email that only folds to hers counts as a confirmation.** 6 email `mail`, `oksana@ukr.net`
   [t1]; 7 email `m2`, `okſana@ukr.net` with a long s [s1]; 8 password `pw2` [sim, m2]. Report `s1`
   from 7, with `hold_exposed`. `pw2` is kept, and nothing is exposed. That matters only if a mail
   provider takes the two for different mailboxes, and the intruder has her number too.
