# Notes

## Open questions
- **What is the lineage server's API?** SPEC.md gives none, so the program defines one, which README.md describes. A real server with another API needs an adapter.
- **Is a remand to the very docket that a case left a cycle?** SPEC.md says that any return to a docket is one, so it's reported as cyclic, even if the dates show that the case simply came home. The report gives each move's date, so that a person can tell.
- **Where does the server state its rate?** The program takes it that the operator publishes it, and that the user passes it on. There's no default, since a guess could be too fast.
- **Which courts?** Only the federal district courts, the courts of appeals and the MDL panel are known. A citation of any other court, or a move to one, is unresolved.

## Rules that must always hold
1. No chain visits a docket twice. One that would is reported as a cycle that names the repeated docket.
2. Normalizing a citation twice gives the same court and docket as normalizing it once.
3. A consolidation is followed to its lead case, never to a member case.
4. Requests to the lineage server stay under its stated rate.
5. I'm never told that a docket is current unless the server's records for it show no further move.
6. Every citation that I give gets its own entry in the report, and what's kept from earlier citations stays within its limit.
