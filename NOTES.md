# Notes

## Rules that must always hold
1. A saved fit holds no point whose u exceeds 0.01 under that fit's own transmissivity and storativity.
2. A window that starts too early is rejected, and I'm told the earliest point that can be kept. The window that a rejection names is saved when I send it, so long as the upload is still current and the well has room for a fit.
3. A window is a run of at least three consecutive readings from one well, in time order, and all of them exist.
4. The same readings and window always get the same line and quality, whatever order the readings came in, and whether the window is tried, saved now, or was saved before fits had a quality.
5. A warning never rejects a window.
6. A correction replaces only the upload that its sender named, even when several arrive at once.
7. A well has at most one adopted fit, which a lead chose, and which belongs to the well's current upload. An upload that isn't refused withdraws the adoption exactly when it differs from the current one.
8. A fit with a warning is adopted only with a lead's reason, and a well only ever shows the reason for its present adoption. An adoption from before there were warnings stands, with no reason.
9. Only a lead brings an adoption back, and it comes back with just the fit and the reason that it had.
10. A request that's refused leaves the uploads, the present adoption and the previous one as they were.
11. What a colleague saved is still there the next day: no upload, fit or comment is ever changed or lost, even when they leave.
12. Nobody outside my project sees or changes its work.
13. Nobody joins a project unless they started it, or accepted the invitation of someone who was still its lead.

## Other rules
### Uploads
- An upload is a repeat if its rate, distance and readings, in any order, equal the current one's as numbers. It changes nothing, even at 100 uploads, and whichever upload it names. Any other is a correction, including a copy of an older upload. It replaces the rate, the distance and all of the readings, and any member may send one.
- `upload_conflict` comes after any 400, and before the quota. A `corrects` that isn't null or an integer of 64 bits gets 400, and one that no upload has, such as 0, is a conflict.
- An upload has 1 to 100,000 readings, and no two have the same time.
- Times are 0.001 to 1e10 s, since 0 has no place on a logarithmic scale. Drawdowns are within 10 km of zero, distances are 0.001 to 1e6 m, and a pumping rate is at least 1e-9 m³/s.
- An old upload whose rate is over 1 m³/s is shown, tried, fitted, adopted and corrected like any other. But sending that rate again gets the 400, even in a repeat of that upload.

### Windows and fits
- A window has `no_line` if its drawdown is level or falls, or if its slope, t0, T or S is outside 1e-100 to 1e100.
- Nothing is saved of a rejected window. In naming another, a start that passes only within rounding may be skipped.
- A half of a window is too close in time to give a slope if all of its times have the same logarithm, as a 64-bit float.
- Any member may run a trial, even if the well has no room for fits.
- Saving a window of an earlier upload gets 409 `outdated_upload`, even if its trial gets 422.

### Adoptions
- Each adoption replaces the reason, even of the same fit. A fit with no warning may have a reason too, and a null reason counts as none. `reason_needed` comes after every other refusal.
- No reply shows the previous adoption until it's restored. What ended before there was restoring isn't kept.
- Adopting the adopted fit with another reason replaces the adoption, as does adding or dropping its reason. With the same reason, or again with none, it leaves the previous one alone, whoever does it. So does a withdrawal or a correction when nothing is adopted.
- Restoring swaps the present adoption and the previous one even if they have the same fit and reason. If nothing was adopted, no previous one is left.
- Restoring ignores any body, even one that names another fit.

### Projects and wells
- Someone outside a project gets 404 for all of it, even with an unknown parameter. An analyst gets 403 for what only a lead may do.
- I have at most one invitation to a project, and a new one replaces it. It doesn't expire, and once it has ended, making its sender a lead again doesn't revive it. Until I accept, I'm an outsider who sees just what the invitation says, and don't count as a lead. Nothing limits how often I'm invited.
- A project's last lead can't leave or step down.
- Projects and comments can't be edited or deleted, and a well can't be deleted.
- A well's name is unique in its project. Names of wells and aquifers are compared as typed, so "Chalk" isn't "chalk" or "Chalk ". An edit is held to the rules for a new well.
- A bore that's watched in two tests is entered as two wells.

### Lists and searches
- Fits are listed newest first, as are searches that have no sort. Comments are listed oldest first.
- A list's `limit` is 1 to 100, and any other gets 400. A member gets the 400 for an unknown parameter even if the well, upload or fit doesn't exist.
- Ids may have gaps. Those of wells, fits, comments and saved searches are counted across all projects.
- A saved search is private, and has a name that's unique among its owner's. It sees the projects that they belong to when it's run.

### Accounts
- A session ends after 7 idle days, or 30 days in all. I stay signed in at 20 places at most, and another sign-in ends one of them.
- A password has at least 8 characters, and isn't a common one or the analyst's name.
- If I give the wrong old password when I change it, nothing changes, and I'm refused and slowed as for a wrong sign-in.
- An analyst's name ignores case, begins with a letter, and has up to 64 ASCII letters, digits, dots, dashes and underscores.

### Retries and limits
- An `idempotency-key` lasts 24 hours, and a later repeat runs again. Until then a repeat gets the first reply, so it shows the upload, the adoption and the reason of that time. But a repeated step-down, or a write that I repeat after leaving the project, gets 409 `already_done`.
- Any name but an analyst's has up to 100 characters, a comment or an adoption's reason 4,000, and a filter or a sort 2,000 bytes.
- Quotas get 409: 1,000 projects started and 1,000 saved searches for an analyst, 10,000 wells for a project, 100 uploads and 10,000 fits for a well, and 1,000 comments for a fit. One address may sign up 100 times at once and then 100 an hour, and gets 429 past that.
