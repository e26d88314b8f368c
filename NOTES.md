# Notes

## Open questions
- **Where does the pumping rate come from?** Transmissivity needs it, and SPEC.md doesn't list it. Each upload carries it, beside the distance, so a wrong rate is corrected as a wrong reading is. A pumping test has no record of its own: a bore that's watched in two tests is entered as two wells.
- **What if no point of a rejected window can be kept?** The reply names the first later reading that's late enough, or null if the upload has none.
- **Who may join?** Anyone who can reach the service may sign up and start a project, and sees nothing of another until its lead adds them.

## Rules that must always hold
1. A saved fit holds no point whose u exceeds 0.01 under that fit's own transmissivity and storativity.
2. A window that starts too early is rejected, and I'm told the earliest point that can be kept.
3. A window is a run of at least three consecutive readings from one well, in time order, and all of them exist.
4. A well has at most one adopted fit, which a lead chose, and which belongs to the well's current upload. A corrected upload withdraws the adoption.
5. The same readings always give the same line, whatever order they came in.
6. What a colleague saved is still there the next day: no upload or fit is ever changed or lost.
7. Nobody outside my project sees or changes its work.
