# Notes

## Open questions
- **Who may report?** The spec doesn't say, so nobody signs in. Anyone who can reach the port can report as any service in the config. That can change the rates of the service's team, and use up what other teams would have borrowed, but it can't touch their guaranteed shares. Listen on a private network.
- **What if the minimums don't fit?** A team with very many operations could take the whole budget in minimums. So minimums come before guaranteed shares only up to a reserve, which is a set part of the budget, and a team's guaranteed share is its part, by weight, of the rest. Minimums always come before borrowing, so a team that reports very many operations, or one huge trace size, can take all of the unused allowance. A cap on an operation's minimum would limit that.
- **What could an idle operation use?** One that has been called before, and is still being reported, counts as one trace a round, or its next call would never be recorded. One that has never been called gets nothing, so its first call isn't recorded. A restart makes every idle operation count as never called, so one that's called daily loses that day's call. The alternative is one trace for every listed operation, at the size that it reports.
- **Is a low default acceptable?** A reply holds about 50 short names, and the default is safe for all the rest. So if more than that have never been called, it's 0, and an instance that doesn't send the left-out lines again records almost nothing. The alternatives are a reply of several datagrams, or a default that also covers operations which were allotted nothing.
- **Are the quotas large enough?** A team with 1,000 instances of 300 operations is over 250,000 lines, since lines with no requests count too. A sixth of its instances then get rate 0, and the reply doesn't say why. The log names only the first such service in a round, so one team can hide another. The quotas could be in the config.
- **Can instances be short-lived?** An instance records nothing until two rounds after its first report, so one whose name doesn't last that long never records, though its traffic is allotted bytes. Giving it the operation's rate at once would overspend the budget after a restart.
- **What are error counts for?** They give an operation more weight inside its own team. They never move bytes between teams.

## Rules that must always hold
1. Allotted bytes never add up to more than the budget, and no round has rates from two plans.
2. No operation is allotted more than it could use.
3. A busy team can't take another's guaranteed share.
4. A repeated request never inflates the measured demand, however late it comes.
5. A rare operation gets its minimum, and no allowance is left over while an operation could use it. Rules 1 and 3 come first, so a minimum can be cut, but only if the minimums overflow the reserve, and its own team's overflow that team's part of the reserve and guaranteed share together. The team then gets at least that much, and spends all that it gets on minimums, and no team gets more than its minimums plus its guaranteed share.
6. No reply lets an operation record more than it was allotted, even by the default rate.
7. No datagram stops the server, or turns it into a flood against someone else.

## Other rules
- An instance gets a rate above 0 only for an operation that it also reported in the round before, since the plan has no bytes for traffic that it didn't count. So a new instance, or one whose report was lost, goes without for a round more, and a restart of the server stops recording for a round or two.
- An operation that nobody reported in the last round is allotted nothing. After six such rounds it's forgotten, and counts as never called.
- An idle operation's one trace has the average size of the last round in which it was called.
- In each round, a team can report 10,000 operations and 250,000 lines, and an operation can have 10^14 bytes. A later line isn't counted, so it earns no rate. The server logs that at most once a round.
- A crowded reply leaves out the operations that lose the least rate by getting the default. One that's cut to 0 counts as losing a rate of 1.
- A share is rounded down to a whole byte. Spare bytes that don't divide evenly go to the team that's first in the config, or the operation that was reported first, up to one for each unit of its weight.
- An instance changes to its next rates late by as long as the reply took, so its old ones overlap the next plan by that much. For a round's first reply, that includes making the plan.
- A round's number is the Unix time over the round's length. The server reads the date only at its start, so setting its clock changes nothing until it restarts.
- Run one server for a budget. If you change `round_seconds` or set the clock, leave it stopped for two of the old rounds, or its new rates may overlap the old ones.
