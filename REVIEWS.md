# Reviews

## 2027-01-07, of a412a50
**No bug found.** W is README.md's path for a well. "The ticket's upload" is the 12 readings in the cases of "Bring back a well's previous adoption", whose fits X, Y and Z are readings 4 to 12, 6 to 12 and 4 to 6. Only Z has a warning.

### What I tried
All of it was on the built program, with Postgres.
- 3,000 random adoptions, withdrawals, restores and uploads by two leads, an analyst and an outsider, against a model of my own.
- 3,750 windows on shuffled Theis readings, some with a barrier, a river or noise. Python's regression checked T, S, each rejection and the window that it named. Each named window was saved, and each saved fit matched its trial.
- Odd filters, sorts, numbers and text, paging under 60 random sorts, and another project's ids in a stranger's own paths.
- Repeats of writes under an `idempotency-key`, up to 50 callers on one well, and two copies of the server, one of them killed four times during 1,803 retried writes. None was lost or done twice.
- 100,000 readings, 10,000 fits of one well, and 10,000 wells. Sent by itself, no request that I timed took a second.
- Changing a password and signing out across two copies, and the limit on sign-ups.
- Upgrading 1,303 fits from the build before there were qualities.

### For the owner to decide
I saw each of these. None is a bug, since it's as written or could fairly be wanted, but each could hurt a user. The worst come first.
1. **A removed lead can come back and take the project.** Cat, a lead, invites her second account as a lead. Ann removes Cat. The second account accepts and removes Ann, who then gets 404 for her own project. README.md warns of this, and you asked that an invitation outlast its sender.
2. **An analyst's mistaken upload ends an adoption for good.** A lead adopts Z with a reason. Bob sends the upload with a distance of 3, and then again as it was. Restoring gets 409 `outdated_upload`, though the current numbers are just those that Z was fitted to. No route shows the reason any more, and the fit has to be made again, without its comments. This is NOTES.md's first open question.
3. **An upload that includes the recovery can get no earliest point.** To the ticket's upload, add times of 86460, 86700, 87300, 90000, 93600, 100800, 115200 and 172800, with drawdowns of 1.146, 0.9, 0.726, 0.512, 0.408, 0.309, 0.22 and 0.11. Window 1 to 5 gets `too_early` with a null `earliest_kept`. Yet reading 4 is late enough for its trial line, and 4 to 12 is saved. Only two ends are tried, as you asked, but an analyst may read null as "this well can't be fitted", and SPEC.md and rule 2 promise a point.
4. **A 21st sign-in ends a session, which no page here mentions.** Sign in, and then sign in 20 more times under that name. The first token gets 401, though after 19 it still works. So a script that signs in on each run can sign its analyst out overnight. NOTES.md gives only the 7 idle days, the 30 days and a change of password.
5. **An adoption from before there were warnings may not come back.** Adopt Z on that old build, upgrade, and withdraw it. Restoring gets 409 `reason_needed`, though the ticket says that an adoption which stands today can be brought back. This is NOTES.md's second open question.
6. **An old copy that's left running makes the wrong adoption come back, with no warning.** Adopt X and then Z on the new build, and then Y on a copy of a5d549f that's still up. Restoring gives X, and Z's reason is lost. README.md says to stop the old copies first, and nothing checks that.
7. **`GET P/wells?aquifer=Sand` lists every well,** though none is in Sand. You had the same thing mended for fits. NOTES.md says that other lists ignore an unknown parameter.
8. **A stranger can bury a real invitation.** Eve starts 300 projects named "A", and invites Bob to each. The first page of his `GET /invitations` is all hers, and he can only decline them one at a time. NOTES.md says that nothing limits this.

## 2027-01-07, of a0ff37a
**No bug found.** The code is as it was for the review above, so I looked where that one didn't. The names are the same, and its eight gaps aren't repeated.

### What I tried
All of it was on the built program, with Postgres.
- Sessions an hour either side of 7 idle days and of 30 days, by moving their dates in the database.
- Uploads that were cut short, or trickled in for over a minute. Requests whose body arrived after the sender was removed, or after a change of password had ended their session, saved nothing.
- 4,000 windows on coarse logger readings, with plateaus, offsets, negative drawdowns and clock times, against exact fractions. Every verdict and named window matched. About 99,000 readings, with drawdowns as small as 1e-323, came back just as they were sent.
- Uploads of 100,000 readings under load: 24 teams at once, 16 corrections of one well at once, corrections while eight colleagues fitted it, and 80 trials at once. None got a 5xx. The slowest was one of the 80 trials, at 25 s.
- Cutting the database's connections 67 times during 1,000 retried fits. Each was saved once.
- Repeating a key after a promotion, a demotion, a removal and a renaming, and as another analyst.
- Restoring a `pg_dump`, and then running with another time zone, date style, float precision and collation of well names. The fits and the previous adoption were intact, and paging lost nothing.
- Upgrading 600 fits of 100,000-reading uploads from the build before there were qualities, which took 3 s.
- 38 odd or very long searches, each both saved and run directly, and the longest names, comments and reasons in emoji and control characters.
- Searching 384,000 fits, most of them added by SQL, with fresh and stale statistics. The time grows with the caller's own fits, to about 3 s a page, and didn't slow a small team's searches afterwards.

### For the owner to decide
I saw each of these. None is a bug, since it's as written or could fairly be wanted, but each could hurt a user. The worst come first.
1. **One correction silently undoes another.** Bob and Cat both fetch the ticket's upload. Bob mends reading 6 to 0.863 and sends it. Cat mends reading 9 in her copy and sends that. Both get 201, and the current upload has 0.862 again. Bob's survives only as upload 2. A fit has to say which upload it was made from, but a correction doesn't.
2. **A rate in litres a second gives a T that's 1,000 times too high, with no warning.** Send the ticket's upload with a rate of 10. X has a T of 5.006 m²/s, an S of 0.099 and no warnings, so it's adopted with no reason. Times in minutes likewise give an S that's 60 times too low. README.md says that having no warnings proves nothing. No warning looks at T.
3. **A search finds a transmissivity that has been corrected.** Save X, correct the rate to 0.02, and save the same window again. README.md's example range, 1e-3 to 1e-2, finds only the old fit, with its T of 0.005. The well's T is now just over 0.01. The fit does show `is_current: false`, as NOTES.md says, but the example's filter doesn't ask for `is_current`.
4. **An analyst can use up a well for good.** Bob sends 100 different uploads with wrong distances. The lead's right one then gets 409, so the wrong data stays current. Or he saves 10,000 fits. A correction is then accepted, but nobody can save a fit of it, so none can be adopted. NOTES.md gives both quotas, and a lead's only way out is a new well.
5. **An `idempotency-key` lasts 24 hours, which no page here mentions.** Ann adopts X and then Y, and restores X under a key. I made the key 25 hours old in the database. The same request then got 200, and swapped back to Y. NOTES.md says without exception that a repeat gets the first reply. There's a harmless exception too: repeating a step-down, or a write after leaving the project, gets 409 `already_done`.
6. **Restoring a backup signs people back in.** Take a `pg_dump`, sign out, and restore it. The token that got 401 gets 200 again. Running `update st_origin set is_copy = true` before the server starts prevents that (`stet doc SQL-OPERATIONS.backups`), but README.md says nothing of backups.
7. **A repeated time is refused without saying which.** In 100,000 readings with one such pair, the reply is only "two readings have the same elapsed time". A time that's out of range is named, as `readings[70000].elapsed_s`.
8. **Restoring ignores a body.** With X as the previous adoption, `POST W/adoption/restore` with Y's `fit_id` gets 200 and adopts X. The ticket says that it takes no body, but `PUT W/adoption` refuses a field that it doesn't know.
