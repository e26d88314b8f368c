# Notes

## Open questions
- **Should joining a project need consent?** Anyone who can reach the service may sign up and start a project, and a lead adds anyone by name. So a stranger can copy the names of my project, well and aquifer, adopt a false fit, and add me. That fit then shows in my searches, told apart only by its ids and `fitted_by`, and I could upload to their project by mistake. If they make me lead and leave, I can't leave until I make someone else lead. They see nothing of my own projects. The alternatives are invitations that have to be accepted, or a closed sign-up. Until then, let only trusted people reach the service.
- **Which line decides "the earliest point that can be kept"?** It's the rejected window's trial line. A window from that point has a new line, so on textbook Theis readings it's often rejected in turn: one test named reading 11, and then 12, which passed. It can also be later than it need be, or leave fewer than three readings. The alternative is to refit from each later start, and name the first window that would be saved.
- **May outsiders know how busy the service is?** The ids of wells, fits, comments and saved searches are counted across all projects. So from the gaps in their own, anyone can tell how many others have been added or tried, though not by whom or what they hold. SPEC.md doesn't ask to hide that, and doing so would change the ids and the order of lists, so it stays.
- **Where does the pumping rate come from?** Transmissivity needs it, and SPEC.md doesn't list it. Each upload carries it, beside the distance, so a wrong rate is corrected as a wrong reading is. A pumping test has no record of its own: a bore that's watched in two tests is entered as two wells.
- **What if no point of a rejected window can be kept?** The reply names the first later reading that's late enough, or null if the upload has none.
- **Should an implausible line be refused?** Only u is judged. Drawdowns of 1.00, 1.00 and 1.01 m at 1, 2 and 3 minutes are saved with S = 2e-56, and a distance that's far too short can give S over 1. The alternative is a range for S, or a warning.
- **Should wells be editable, and their names matched loosely?** A well's name and aquifer are kept and compared as typed. So "P30" and "P30 " are two wells, and a search for `aquifer = "Chalk"` misses a well entered under "chalk" or "Chalk ", which can't be mended. `contains` finds both.
- **Is an identical upload a correction?** It counts as one, so sending it twice without an `idempotency-key` withdraws the adoption and outdates every fit. After 100 uploads, a well can't be corrected at all.
- **How does someone recover an account?** They can't. A leaked password can't be changed, and if a project's only lead forgets theirs, nobody can adopt a fit or manage the team again.

## Rules that must always hold
1. A saved fit holds no point whose u exceeds 0.01 under that fit's own transmissivity and storativity.
2. A window that starts too early is rejected, and I'm told the earliest point that can be kept.
3. A window is a run of at least three consecutive readings from one well, in time order, and all of them exist.
4. A well has at most one adopted fit, which a lead chose, and which belongs to the well's current upload. A corrected upload withdraws the adoption.
5. The same readings always give the same line, whatever order they came in.
6. What a colleague saved is still there the next day: no upload, fit or comment is ever changed or lost.
7. Nobody outside my project sees or changes its work.

## Other rules
- Every upload after a well's first counts as a correction, even if it's the same. It replaces all of the readings, and any member may send one.
- Fits of an earlier upload stay, with their comments, and searches find them. They show `is_current: false`. Fitting or adopting on an earlier upload gets 409 `outdated_upload`.
- An upload has 1 to 100,000 readings, and no two have the same time. A reading at time 0 is refused, since it has no place on a logarithmic scale.
- Times are 0.001 to 1e10 s, drawdowns within 10 km of zero, distances 0.001 to 1e6 m, and pumping rates 1e-9 to 1,000 m³/s.
- A window has `no_line` if its drawdown is level or falls, or if its slope, t0, T or S is outside 1e-100 to 1e100. Nothing else judges whether T and S are plausible.
- Nothing is saved of a rejected window.
- Fits are listed newest first, as are searches that have no sort. Comments are listed oldest first.
- Projects, wells and comments can't be edited or deleted. A well's name is unique in its project.
- A project's last lead can't leave or step down. What someone saved stays when they leave.
- Someone outside a project gets 404 for all of it. An analyst gets 403 for what only a lead may do.
- A saved search is private, and has a name that's unique among its owner's. It sees the projects that they belong to when it's run.
- A session ends after 7 idle days, or 30 days in all. A password has at least 8 characters, isn't a common one or the analyst's name, and can't be changed or reset.
- An analyst's name ignores case, begins with a letter, and has up to 64 ASCII letters, digits, dots, dashes and underscores. Other names have up to 100 characters, a comment 4,000, and a filter or a sort 2,000 bytes.
- Quotas get 409: 1,000 projects started and 1,000 saved searches for an analyst, 10,000 wells for a project, 100 uploads and 10,000 fits for a well, and 1,000 comments for a fit. One address may sign up 100 times at once and then 100 an hour, and gets 429 past that.
