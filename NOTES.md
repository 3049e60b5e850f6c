# Notes

## Open questions
- **What is the lineage server's API?** SPEC.md gives none, so the program defines one, which README.md describes. A real server with another API needs an adapter.
- **Is a remand to the very docket that a case left a cycle?** SPEC.md says that any return to a docket is one, so it's reported as cyclic, even if the dates show that the case simply came home. The report gives each move's date, so that a person can tell.
- **Should a move count if it's dated before the case arrived, or in the future?** It's followed, so a case that reached a docket in 1995 is sent on by that docket's transfer of 1990. Likewise a remand out of a lead docket takes every member with it. The alternative is to call such a citation unresolved.
- **Should forms with two readings be refused?** A few can't be told from ordinary ones, and are read without a warning. `C-04-12` is a civil case, though in S.D. Tex. the C is a division. With no `No.` before it, `IP 04-C-12` loses its division. `45 Md. 123` is a docket, though it may be a reporter. `04-cr-12-15` is one case with a defendant's number, and `04-cv-123S` has a judge's initial. Each entry shows the docket that was followed, so that a person can check.
- **Where does the server state its rate?** The program takes it that the operator publishes it, and that the user passes it on. There's no default, since a guess could be too fast.
- **Which courts?** Only the federal district courts, the courts of appeals and the MDL panel are known. A citation of any other court, or a move to one, is unresolved.

## Rules that must always hold
1. No chain visits a docket twice. One that would is reported as a cycle that names the repeated docket.
2. Normalizing a citation twice gives the same court and docket as normalizing it once.
3. A consolidation is followed to its lead case, never to a member case.
4. Requests to the lineage server stay under its stated rate.
5. I'm never told that a docket is current unless the server's records for it show no further move.
6. Every citation that I give gets its own entry in the report, and what's kept from earlier citations stays within its limit.

## Other rules
- The list is read as UTF-8, and its lines end with LF or CR LF. Blank lines are skipped. A citation that's repeated gets an entry each time.
- A court that belongs to another decision on the line is ignored. That's one on the other side of words such as `aff'd` or `, appeal docketed`, of a second case's name, or of parentheses that could name another court. A court in parentheses before the number counts only if it begins the line, or no words come between them.
- A line that mentions a bankruptcy's number, court or appellate panel, or an adversary proceeding, is unresolved.
- A circuit's name, or `District of Columbia`, could be a state or local court's. So it's unresolved if other words stand beside it, even across a comma, as in `La. Ct. App., 1st Cir.`. A date, the case's name, the federal court's own title and the state in `(10th Cir. (Kan.))` don't count.
- A line with two docket numbers or two courts, a shortened list such as `Nos. 04-12, -13` or `94 Civ. 12 & 13`, or a damaged number such as `04-cv-12l4`, is unresolved and never guessed at.
- If a line has both an MDL number and a case's own number, the case is followed. If the case's number can't be read, the citation is unresolved.
- A number with no kind in it, such as `47-48`, counts only after a label such as `No.` or `Civ.`, at the start of the line, after a court that starts the line, or in a list of dockets. Elsewhere it's taken for pages or a date.
- Up to three capitals after the number, as in `(DNH)`, are a judge's initials and not a court. `(D.N.H.)` is the court.
- A number that begins with a division's or a judge's letters, such as `H-01-cv-3624`, isn't read. Give it with the office's number. `1: 04-cv-12`, with a space, is read only after `No.`.
- `-CV` or `-CR` at the end of a number is its kind, but `-MC`, `-MD` or `-MJ` is a judge's initials.
- A raised footnote mark is no part of a number.
- Of several moves out of one docket, the latest is followed, even if its date is in the future or before the case arrived. If the latest ones share a date and go to different dockets, the citation is unresolved. If they go to the same one, the first that's listed is shown.
- A record of an unknown type, or one that doesn't name its docket, makes the citation unresolved, since it could hide a move.
- Requests go one at a time, evenly spaced, and each gap is counted from the last reply. A run also waits one gap before its first request. Runs that overlap don't know of each other, so each needs its own share of the rate.
- A request that's lost or cut short, takes over 30 seconds, or gets a 429, 502, 503 or 504 is tried up to four times in all. Then that citation is unresolved, and the run goes on. A Retry-After on a response of any status holds back every request, for up to a day. One that gives a date is read by this machine's clock. One on a 200 whose promised body breaks off isn't seen, because the HTTP client drops those headers.
- A failed request isn't cached, so a later citation asks again. Nothing is kept between runs.
- A reply of over 256 MiB counts as a failed request, and redirects aren't followed.
