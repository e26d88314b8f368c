# Notes

## Open questions
- **Should a repeat of the current upload get 200 if its rate is over 1 m³/s?** Only an upload from before that limit can have such a rate. A repeat should get 200, but such a rate should get 400. It gets the 400, which tells its sender about the unit. Nothing changes either way.

## Rules that must always hold
1. A saved fit holds no point whose u exceeds 0.01 under that fit's own transmissivity and storativity.
2. A window that starts too early is rejected, and I'm told the earliest point that can be kept. The window that a rejection names is saved when I send it, so long as the upload is still current and the well has room for a fit.
3. A window is a run of at least three consecutive readings from one well, in time order, and all of them exist.
4. A well has at most one adopted fit, which a lead chose, and which belongs to the well's current upload. An upload that isn't refused withdraws the adoption exactly when it differs from the current one.
5. The same readings always give the same line, whatever order they came in.
6. What a colleague saved is still there the next day: no upload, fit or comment is ever changed or lost.
7. Nobody outside my project sees or changes its work.
8. Nobody joins a project unless they started it, or accepted the invitation of someone who was still its lead.
9. A fit with a warning is adopted only with a lead's reason, and a well only ever shows the reason for its present adoption. An adoption from before there were warnings stands, with no reason.
10. The same readings and window always get the same line and quality, whether they're tried, saved now, or were saved before fits had a quality.
11. A warning never rejects a window.
12. Only a lead brings an adoption back, and it comes back with just the fit and the reason that it had.
13. A request that's refused changes neither the present adoption nor the previous one.
14. A correction replaces only the upload that its sender named, even when several arrive at once. One that's refused leaves the uploads and both adoptions as they were.

## Other rules
- An upload whose rate, distance and readings, in any order, equal the current one's as numbers changes nothing, even at 100 uploads, and whichever upload it names. Any other is a correction, including a copy of an older upload. It replaces all of the readings, and any member may send one.
- `upload_conflict` comes after any 400, and before the quota. A `corrects` that isn't null or an integer of 64 bits gets 400, and one that no upload has, such as 0, is a conflict.
- The pumping rate comes with each upload, so a wrong rate is corrected as a wrong reading is. A bore that's watched in two tests is entered as two wells.
- Fits of an earlier upload stay, with their comments, and searches find them. They show `is_current: false`. Fitting or adopting on an earlier upload gets 409 `outdated_upload`.
- An upload has 1 to 100,000 readings, and no two have the same time. A reading at time 0 is refused, since it has no place on a logarithmic scale.
- Times are 0.001 to 1e10 s, drawdowns within 10 km of zero, distances 0.001 to 1e6 m, and pumping rates 1e-9 to 1 m³/s. An upload that was saved with a greater rate stays, and is still shown, tried, fitted, adopted and corrected. Its correction has to have a rate within the limit.
- A window has `no_line` if its drawdown is level or falls, or if its slope, t0, T or S is outside 1e-100 to 1e100. A line with an implausible S is saved, since its T can still be of use.
- Nothing is saved of a rejected window. In naming another, a start that passes only within rounding may be skipped.
- A half of a window is too close in time to give a slope if all of its times have the same logarithm, as a 64-bit float.
- A trial saves nothing, and any member may run one on any upload, even if the well has no room for fits.
- Each adoption replaces the reason, even of the same fit, and whatever withdraws the adoption clears it. A fit with no warning may have a reason too, and a null reason counts as none. `reason_needed` comes after every other refusal.
- A well keeps one previous adoption: the last that was replaced or withdrawn, whether by a lead or by a correction. No reply shows it until it's restored. What ended before there was restoring isn't kept.
- Adopting the adopted fit with another reason replaces the adoption, as does adding or dropping its reason. With the same reason, or again with none, it leaves the previous one alone, whoever does it. So does a withdrawal or a correction when nothing is adopted.
- Restoring swaps the present adoption and the previous one, even if they have the same fit and reason. If nothing was adopted, no previous one is left.
- Restoring keeps rules 4 and 9. An adoption whose upload has been corrected doesn't come back, and the lead can adopt a fit of the current upload. Nor does one from before there were warnings, if its fit has one, and the lead can adopt that fit with a reason.
- A repeat under an `idempotency-key` gets the first reply, so it shows the adoption and the reason of that time.
- A trial, and every list, refuses an unknown parameter with a 400 that names it. Someone outside the project still gets 404.
- Fits are listed newest first, as are searches that have no sort. Comments are listed oldest first.
- Ids may have gaps. Those of wells, fits, comments and saved searches are counted across all projects.
- Projects and comments can't be edited or deleted, and a well can't be deleted.
- A lead may change a well's name and aquifer, under the rules for a new well. All of its fits then show, and are found by, the new values. Its uploads, fits and adoption are otherwise untouched.
- A well's name is unique in its project. Names of wells and aquifers are compared as typed, so "Chalk" isn't "chalk" or "Chalk ".
- I have at most one invitation to a project, and a new one replaces it. It stands until I accept or decline it, a lead withdraws it, or the lead who last sent it stops leading the project. Making them a lead again doesn't revive it. Until I accept, I'm an outsider who sees just what the invitation says, and don't count as a lead. Nothing limits how often I'm invited.
- A project's last lead can't leave or step down. What someone saved stays when they leave.
- Someone outside a project gets 404 for all of it. An analyst gets 403 for what only a lead may do.
- A saved search is private, and has a name that's unique among its owner's. It sees the projects that they belong to when it's run.
- A session ends after 7 idle days, or 30 days in all. A password has at least 8 characters, and isn't a common one or the analyst's name.
- Changing my password takes the old one, and ends all my other sessions. A wrong one changes nothing, and is refused and slowed as a wrong sign-in is. A forgotten password can't be reset.
- An analyst's name ignores case, begins with a letter, and has up to 64 ASCII letters, digits, dots, dashes and underscores. Other names have up to 100 characters, a comment or an adoption's reason 4,000, and a filter or a sort 2,000 bytes.
- Quotas get 409: 1,000 projects started and 1,000 saved searches for an analyst, 10,000 wells for a project, 100 uploads and 10,000 fits for a well, and 1,000 comments for a fit. One address may sign up 100 times at once and then 100 an hour, and gets 429 past that.
