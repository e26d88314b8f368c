# Reviews

## 2027-01-07, of a412a50
**No bug found.** W is README.md's path for a well. "The ticket's upload" is the 12 readings in the cases of "Bring back a well's previous adoption", whose fits X, Y and Z are readings 4 to 12, 6 to 12 and 4 to 6. Only Z has a warning.

### What I tried
All of it was on the built program, with Postgres.
- 3,000 random adoptions, withdrawals, restores and uploads by two leads, an analyst and an outsider, against a model of my own.
- 3,750 windows on shuffled Theis readings, some with a barrier, a river or noise. Python's regression checked T, S, each rejection and the window that it named. Each named window was saved, and each saved fit matched its trial.
- Odd filters, sorts, numbers and text, paging under 60 random sorts, and another project's ids in a stranger's own paths.
- Repeats of writes under an `idempotency-key`, up to 50 callers on one well, and two copies of the server, one of them killed four times during 1,803 retried writes. None was lost or done twice.
- 100,000 readings, 10,000 fits of one well, and 10,000 wells. Sent by itself, no request that I timed took a second.
- Changing a password and signing out across two copies, and the limit on sign-ups.
- Upgrading 1,303 fits from the build before there were qualities.

### For the owner to decide
I saw each of these. None is a bug, since it's as written or could fairly be wanted, but each could hurt a user. The worst come first.
1. **A removed lead can come back and take the project.** Cat, a lead, invites her second account as a lead. Ann removes Cat. The second account accepts and removes Ann, who then gets 404 for her own project. README.md warns of this, and you asked that an invitation outlast its sender.
2. **An analyst's mistaken upload ends an adoption for good.** A lead adopts Z with a reason. Bob sends the upload with a distance of 3, and then again as it was. Restoring gets 409 `outdated_upload`, though the current numbers are just those that Z was fitted to. No route shows the reason any more, and the fit has to be made again, without its comments. This is NOTES.md's first open question.
3. **An upload that includes the recovery can get no earliest point.** To the ticket's upload, add times of 86460, 86700, 87300, 90000, 93600, 100800, 115200 and 172800, with drawdowns of 1.146, 0.9, 0.726, 0.512, 0.408, 0.309, 0.22 and 0.11. Window 1 to 5 gets `too_early` with a null `earliest_kept`. Yet reading 4 is late enough for its trial line, and 4 to 12 is saved. Only two ends are tried, as you asked, but an analyst may read null as "this well can't be fitted", and SPEC.md and rule 2 promise a point.
4. **A 21st sign-in ends a session, which no page here mentions.** Sign in, and then sign in 20 more times under that name. The first token gets 401, though after 19 it still works. So a script that signs in on each run can sign its analyst out overnight. NOTES.md gives only the 7 idle days, the 30 days and a change of password.
5. **An adoption from before there were warnings may not come back.** Adopt Z on that old build, upgrade, and withdraw it. Restoring gets 409 `reason_needed`, though the ticket says that an adoption which stands today can be brought back. This is NOTES.md's second open question.
6. **An old copy that's left running makes the wrong adoption come back, with no warning.** Adopt X and then Z on the new build, and then Y on a copy of a5d549f that's still up. Restoring gives X, and Z's reason is lost. README.md says to stop the old copies first, and nothing checks that.
7. **`GET P/wells?aquifer=Sand` lists every well,** though none is in Sand. You had the same thing mended for fits. NOTES.md says that other lists ignore an unknown parameter.
8. **A stranger can bury a real invitation.** Eve starts 300 projects named "A", and invites Bob to each. The first page of his `GET /invitations` is all hers, and he can only decline them one at a time. NOTES.md says that nothing limits this.
