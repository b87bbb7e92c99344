# Notes

## Rules that must always hold
1. Allotted bytes never add up to more than the budget, whatever sizes are reported, and no round has rates from two plans.
2. No operation is allotted more than it could use. An idle or never-called one could use one trace.
3. A busy team can't take another's guaranteed share, whatever sizes it reports.
4. A repeated request never inflates the measured demand, however late it comes, and even if it gives a larger size.
5. A rare operation gets its minimum, which is at most a tenth of the round's budget, rounded up, and no allowance is left over while an operation could use it. Rules 1 and 3 come first, so a minimum can be cut, but only if the minimums overflow the reserve, and its own team's overflow that team's part of the reserve and guaranteed share together. The team then gets at least that much, and spends all that it gets on minimums, and no team gets more than its minimums plus its guaranteed share. Each of the team's operations still gets its minimum, or its part of the team's bytes by weight if that's less.
6. No reply lets an operation record more than it was allotted, even by the default rate.
7. No datagram stops the server, or turns it into a flood against someone else.
8. One team's going over a quota never changes what's counted or logged for another.
9. The limits given for one round, over all instances and operations, never add up to more than the budget, whatever is sent or sent again.
10. No default is higher than a rate or a limit that it stands for.
11. An instance's exact limit covers its counted line's bytes at its rate, rounded down. So it stops no sample of an instance that has just that line's requests and trace size, and spaces its samples evenly, carrying the fraction over from round to round. It can stop one that samples at random.
12. While nobody sends `OLD`, every instance gets just its own rates and limits.
13. Naming `OLD` never changes the measured demand.
14. Nothing is taken over from another service.
15. A deploy by README.md's steps, with steady traffic and no counts lost, overspends no more than the same fleet does without a deploy. The step for `metered` loses counts, so there a round can store the budget plus one trace for each counted line.
16. A call that's more than six rounds old changes no rate or limit.
17. No `rates` reply cuts more operations to 0 than it has to, given that a default is never rounded down to make room.

## Other rules
- Nobody signs in. Anyone who can reach the port can report as any service in the config. That can change the rates and limits of the service's team, take over its instances' limits, and use up what other teams would have borrowed or had as headroom, but it can't touch their guaranteed shares.
- Minimums come before guaranteed shares only up to the reserve, and always before borrowing.
- The cap on a minimum holds for idle and never-called operations too, and leaves demand as it is. So a rare operation is promised rate 1 only while its demand is within the cap.
- Errors give an operation more weight only inside its own team. They never move bytes between teams.
- A reply is one datagram with safe defaults, and instances send left-out lines again.
- An instance gets a rate above 0 only for an operation that it, or the `OLD` that it names, was counted for in the round before, since the plan has no bytes for traffic that it didn't count. So a new instance that replaces none, or one whose report was lost, goes without for a round more, and a restart of the server stops recording for a round or two.
- An instance whose name lasts only a round records nothing unless it takes over, though its traffic is allotted bytes.
- For each operation, a sender is answered from its own line of the round before, or if it has none, from `OLD`'s. Its new lines count under its own name. An unknown `OLD`, or the sender's own name, has no effect.
- A counted line's limit goes to one instance in a round: the first whose `metered` request is answered from that line. Any other, even the line's own sender, gets rate 0 as well as limit 0, since a limit of 0 alone allows a trace. That holds even if the limit is 0, or the first reply left the operation to its defaults.
- A `report`, or a request that gets `clock` or `error`, holds no limit. Under `report` every asker gets the rate, whoever holds the limit, and however many name one `OLD`.
- A line that's over a quota in this round is still answered from the round before, so it can take over and hold a limit.
- Running traces count against a limit, at the typical `TRACE_BYTES` until they end and their size is known.
- An operation that nobody reported in the last round is allotted nothing.
- A restart forgets every call, so each operation is planned as never called until its next one is counted.
- Idle and never-called operations have no joint cap. Each has its own minimum, however many there are.
- In each round, a team can report 10,000 operations and `lines_per_team` lines, and an operation can have 10^14 bytes. A later line isn't counted, so it earns no rate, and the reply doesn't say why.
- A refused line isn't remembered, so a later one from that instance can count as its first, and isn't a repeat.
- `metered` is counted, refused and logged just as `report` is. A line that's counted under either word makes later ones repeats under both, and earns a limit.
- A limit is the line's part of its operation's allotted bytes, by `REQUESTS` times `TRACE_BYTES` (or equally, if no line had requests), plus headroom. It comes from the sender's or `OLD`'s line that was counted in the round before, and without one it's 0.
- Headroom is the unallotted bytes, divided by weight among the teams that had a line counted, and then equally among each team's lines. It isn't an allotment and changes no rate. A limit only stops what a rate would have recorded, so rule 6, which is about rates at the estimated demand, holds as before.
- Each division behind a limit rounds down, and the odd bytes go to nobody.
- The log has exactly one line in a round for each team that had a line refused, for any quota. Its ending is judged at the first refused line, so it goes by that request's earlier lines and not its later ones.
- A crowded `rates` reply lists at least one line. If it needn't cut anything to 0, it leaves out operations whose rates are next to each other in order, choosing the run that loses the least rate. If it has to, it lists no rate of 0, and takes each of the others from the highest down, so long as the most that can be listed still fit. Neither is sure to lose the least rate in all.
- A `limits` reply goes largest limit first, with ties in the request's order, and lists as many as fit in 1,200 bytes and three times the request's size. A line that's sent alone is always listed. The defaults are the lowest rate and the lowest limit that were left out, or `0 0` if none was.
- A share is rounded down to a whole byte. Spare bytes that don't divide evenly go to the team that's first in the config, or the operation that was reported first, up to one for each unit of its weight.
- An instance changes to its next rates late by as long as the reply took, so its old ones overlap the next plan by that much. For a round's first reply, that includes making the plan.
- A round's number is the Unix time over the round's length. The server reads the date only at its start, so setting its clock changes nothing until it restarts.
- Run one server for a budget. If you change `round_seconds` or set the clock, leave it stopped for two of the old rounds, or its new rates may overlap the old ones.
