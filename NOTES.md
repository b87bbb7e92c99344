# Notes

## Rules that must always hold
1. Allotted bytes never add up to more than the budget, and nor do the limits that are given for one round, whatever is sent or sent again. No round has rates from two plans.
2. No operation is allotted more than it could use. An idle or never-called one could use one trace.
3. A busy team can't take another's guaranteed share, whatever sizes it reports. Nor does its going over a quota change what's counted or logged for another.
4. A repeated request never inflates the measured demand, however late it comes, and even if it gives a larger size. Naming `OLD` never changes that demand.
5. A rare operation gets its minimum, which is at most a tenth of the round's budget, rounded up, and no allowance is left over while an operation could use it. Rules 1 and 3 come first, so a minimum can be cut, but only if the minimums overflow the reserve, and its own team's overflow that team's part of the reserve and guaranteed share together. The team then gets at least that much, and spends all that it gets on minimums, and no team gets more than its minimums plus its guaranteed share. Each of the team's operations still gets its minimum, or its part of the team's bytes by weight if that's less.
6. No reply's rate lets an operation record more than it was allotted, at its estimated demand. No default is higher than a rate or a limit that it stands for.
7. No datagram stops the server, or turns it into a flood against someone else.
8. An instance's exact limit covers its counted line's bytes at its rate, rounded down. So it stops no sample of an instance that has just that line's requests and trace size, and samples evenly.
9. Nothing is taken over unless a request names `OLD`, and never from another service.
10. A deploy by README.md's steps, with steady traffic and no counts lost, overspends no more than the same fleet does without a deploy. The step for `metered` loses counts, so there a round can store the budget plus one trace for each counted line.
11. A call that's more than six rounds old changes no rate or limit.
12. No `rates` reply cuts more operations to 0 than it has to, given that a default is never rounded down to make room.

## Other rules

### Counting
- A line that's counted under either word makes later ones repeats under both, and earns a limit.
- A line that's over a quota isn't remembered, so a later one from that instance can count as its first. It's still answered from the round before, so it can take over and hold a limit, and the reply doesn't say that it was refused.
- The quota log goes by the counts as they stood at the first refused line, even within a request. If several quotas were full, it takes the first in README.md's table. A tie between services goes to the one that's first in the config.

### Rounding
- A share is rounded down to a whole byte. Spare bytes that don't divide evenly go to the team that's first in the config, or the operation that was reported first, up to one for each unit of its weight.
- Each division behind a limit rounds down, and the odd bytes go to nobody. If none of an operation's lines had requests, their parts are equal.

### Who gets a rate or a limit
- An instance whose report was lost gets no rate in the next round's replies. One whose name lasts only a round records nothing unless it takes over, though its traffic is allotted bytes.
- A sender that was counted for an operation gets just its own rate and limit, even if it names `OLD`. Its new lines always count under its own name.
- The instance that holds a limit can ask for it again. It holds it even if the limit is 0, or its reply left the operation to the defaults.

### Crowded replies
- A `rates` reply lists every operation if they fit, and always at least one. Otherwise, if it needn't cut anything to 0, it leaves out operations whose rates are next to each other in order, choosing the run that loses the least rate. So every operation gets its exact rate if any reply could give that.
- If a `rates` reply has to cut some to 0, it lists no rate of 0, and takes each of the others from the highest down, so long as the most that can be listed still fit. Neither way is sure to lose the least rate in all.
- A `limits` reply goes largest limit first, with ties in the request's order, and lists as many as fit in 1,200 bytes and three times the request's size. A line that's sent alone is always listed.
- If a reply leaves nothing out, its defaults are 0.

### Time and restarts
- A round's number is the Unix time over the round's length. The server reads the date only at its start, so setting its clock changes nothing until it restarts.
- An instance changes to its next rates late by as long as the reply took, so its old ones overlap the next plan by that much. For a round's first reply, that includes making the plan.
- A restart forgets every call, so each operation is planned as never called until its next one is counted.
- Run one server for a budget. If you change `round_seconds` or set the clock, leave it stopped for two of the old rounds, or its new rates may overlap the old ones.
