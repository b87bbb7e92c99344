# Trace sampling budget

A UDP server that tells each service what share of its requests to record. It divides one storage budget among teams by weight, passes unused allowance along, and gives every operation a minimum so that quiet ones stay visible. It can also give each instance byte limits, which hold the budget in a surge. It keeps nothing on disk, and nobody signs in, so run it on a private network.

## Try it

    stet build
    tmp/main --listen 127.0.0.1:5778 --config example.json

Then, in bash, send the same counts in two rounds running:

```bash
exec 3<>/dev/udp/127.0.0.1/5778
for _ in 1 2; do
  cat >&3 <<END
report 7 checkout web-1 $(( $(date +%s) / 10 - 1 ))
20000 0 1000 POST /orders
2 1 5000 POST /refunds
END
  dd bs=1200 count=1 status=none <&3
  sleep 10
done
```

The first reply's rates are 0, since the plan doesn't know this instance yet. The second records every refund, and spends the rest of the round's million bytes on orders:

    rates 7 179935201 6400 10000 0
    0.0495 POST /orders
    1 POST /refunds

With `metered` in place of `report`, the reply also says at how many bytes to stop:

    limits 7 179935201 6400 10000 0 0
    0.0495 990000 POST /orders
    1 10000 POST /refunds

## Config

| Field | Means | Range | Default |
|-|-|-|-|
| `bytes_per_second` | the budget | 0 to 10^12 | |
| `teams` | each has a `name`, a `weight` and its `services` | weights are 1 to 1,000 | |
| `round_seconds` | how often instances report, and rates change | 1 to 600 | 10 |
| `minimum_traces` | the traces that each operation should get in a round | 1 to 10,000 | 5 |
| `reserve_percent` | the part of the budget that pays minimums before anything else | 0 to 100 | 20 |
| `lines_per_team` | how many of a team's lines are counted in a round, at one for each operation of each instance | 1 to 2,000,000 | 250,000 |

The file is read once. The exit code is 2 for a bad option or config, and 0 after SIGTERM.

A line that's over a quota (NOTES.md) isn't counted, and earns no rate or limit. In each round, the log has one line for each team that this happens to. It names the service of the first refused line, which may be only a victim, and then the one that had most of the quota at that moment:

    team payments is over a quota, starting with a line from checkout; billing has the most operations

| Ending | Means |
|-|-|
| `; SERVICE has the most lines` | The team's quota of lines was full. If its instances times their operations come to more than `lines_per_team`, raise that. |
| `; SERVICE has the most operations` | Otherwise, the line would have been the team's 10,001st operation. Look for names with IDs in them. |
| none | Otherwise, the line's operation would have had more than 10^14 bytes. |

A tie goes to the service that's first in the config.

## How the budget is divided

1. An operation's **demand** is the bytes that recording all of its requests would have taken, in the busiest of its last six rounds. If it was idle in all six, or has never been called, its demand is one trace, of the largest `TRACE_BYTES` among its counted lines of the last round.
2. Its **minimum** is `minimum_traces` traces, or its whole demand if that's less, and at most a tenth of the round's budget, rounded up. Minimums are paid from the reserve. If they don't all fit, teams divide the reserve by weight.
3. A team's **guaranteed share** is its part, by weight, of the budget outside the reserve. What it can't use pays any minimums that are still short, and then goes to the others by weight.
4. A team pays its operations' minimums first, out of all that it gets, and divides the rest among them by weight. If it can't pay them all, it divides its bytes among the minimums by weight. An operation's weight is 1, plus 1 for each whole percent of its requests that failed in its worst recent round, up to 10.
5. An operation's **rate** is its bytes over its demand, rounded down to nine places.

The budget limits what's allotted for the estimated demand. If traffic jumps, more is recorded until the rates follow, three rounds later, unless instances use [byte limits](#byte-limits).

**Many idle or unused routes can starve a small budget.** Each is allotted a trace that may never be recorded, and they have no joint cap. With example.json, 300 lines of `0 0 5000` take a busy operation beside them from rate 0.05 to 0.00017, though other teams keep their guaranteed shares. A longer `round_seconds` helps, since a round then has more bytes, and each such route still takes one trace.

## Protocol

Time is cut into numbered rounds. **During round N, an instance reports its counts for round N − 1, and is told its rates for round N + 1.** It records nothing in a round for which it has no rates.

A request is one datagram of lines, with single spaces between fields:

    report ID SERVICE INSTANCE ROUND [OLD]
    REQUESTS ERRORS TRACE_BYTES OPERATION
    …

- `ID` is any unsigned 64-bit number, which the reply echoes. `ROUND` is the round that was counted.
- `SERVICE` and `INSTANCE` are up to 64 ASCII characters, with no spaces. Each running instance of a service needs its own name.
- `OLD` is optional, and has the same form. It names the instance of the same service that this one [replaces](#deploys).
- `REQUESTS` is 0 to 10^9, and includes the `ERRORS`. `TRACE_BYTES` is a typical trace's size, from 1 to 10^9.
- `OPERATION` is the rest of the line: up to 200 bytes of UTF-8, with no ASCII control characters, and no space at either end. A report can name it only once.

| Reply | Means |
|-|-|
| `rates ID N LEFT_MS LENGTH_MS DEFAULT`, then lines of `RATE OPERATION` | It's round N. Use these rates from `LEFT_MS` from now, for `LENGTH_MS`. |
| `clock ID N LEFT_MS LENGTH_MS` | It's round N, and the report wasn't about N − 1, so it wasn't counted. Report on round 0 to learn the time. |
| `error ID unknown-service` | The service isn't in the config. |
| `error ID bad-line NUMBER` | Nothing in the report was counted. The header is line 1. |

A datagram that doesn't begin with `report ID` or `metered ID` gets no reply.

A reply is at most 1,200 bytes. `DEFAULT` is for the operations **of that report** which didn't fit, and is the lowest of their rates. To get their exact rates, send their lines again in a smaller report. An operation that the instance didn't report has rate 0. Among the replies that fit, the server sends:
1. one that lists every operation, if there is one;
2. else one that gives every operation its exact rate, listed or by default, if there is one;
3. else one that cuts as few operations to 0 as any could. Beyond that it favors higher rates, though another reply might lose less in all.

An instance should report at a random point in the first half of each round, list every operation even if its count is 0, and send again until it gets a reply. **Give a realistic `TRACE_BYTES` with a count of 0.** If the server has seen no call in the last six rounds, it sets aside one trace of the largest size that any instance gave in the last. If the reply leaves operations out, the instance should send those lines again until each is listed, since the default can be far too low. It can split its lines over any number of reports. Once a line is counted, the instance's later ones about that operation are ignored for the round, so repeats are always safe.

## Byte limits

`metered ID SERVICE INSTANCE ROUND [OLD]` is a report with another first word. It has the same lines, counting, quotas, log, and `clock` and `error` replies. In place of `rates`, it gets:

    limits ID N LEFT_MS LENGTH_MS DEFAULT_RATE DEFAULT_LIMIT
    RATE LIMIT OPERATION
    …

`LIMIT` is whole bytes, for this instance and this operation, in the round that the rate is for. Sample at the rate, [evenly](#space-samples-evenly), and start no more traces of the operation once its recorded bytes in that round are **over** the limit. So even a limit of 0 allows one sampled trace. A later reply replaces a limit, and never adds to it.

**If every instance obeys its limits, a round stores at most the budget plus one trace for each counted line.** Running traces count against a limit. A trace's size isn't known until it ends, so count the operation's typical `TRACE_BYTES` as it starts, and correct that when it ends. Running traces that turn out larger add their excess to this promise.

Limits come from the lines that were counted in the round before, under either word. Without such a line, its own or one that it [takes over](#deploys), an instance's rate and limit are 0. Otherwise the limit is the sum of two parts, in which every division rounds down:
1. The line's part of the operation's allotted bytes, in proportion to its `REQUESTS` times `TRACE_BYTES`. If none of the operation's lines had requests, their parts are equal.
2. **Headroom**, so that traffic can grow while there's budget to spare. The unallotted bytes are divided by weight among the teams that had a line counted, and each team's part equally among its lines. It changes no rate.

An exact limit covers its line's bytes at its rate, rounded down. **Uneven traffic records somewhat less under limits,** since an instance that gets busier stops at its limit, and can't use what a quieter one leaves.

Lines go largest limit first, with ties in the request's order. A reply lists as many as fit in 1,200 bytes, and in three times the request's size. The defaults are the lowest rate and the lowest limit among the operations that it leaves out, and apply to each of them. With none left out, they're `0 0`. One new operation makes a crowded reply's defaults `0 0` too, so send the left-out lines again until each is listed. A line that's sent alone always is.

**To change over:**
1. Upgrade the server first, since an older one doesn't answer `metered`. As after any restart, recording stops for a round or two.
2. Change instances at any pace, to send `metered`, read `limits`, space their samples evenly and count their recorded bytes. One that keeps its name misses no round, and a line that's sent under both words counts once.
3. Instances that still send `report` get the same replies as before. Nothing stops those in a surge, so the promise holds only once the last has changed over.

### Space samples evenly

Keep a fraction for each operation, and add the rate to it at each request. When it reaches 1, take 1 off and sample that request, if the limit allows. **Carry the fraction over from round to round.** It can start at 0, or anywhere below 1.

An exact limit then stops no sample, so long as the instance has as many requests as its counted line gave, with traces of that line's `TRACE_BYTES`. More requests, traces whose sizes vary, or a default limit can still cut it short.

**Sampling at random stores less, even with steady traffic.** A limit stops an instance's lucky rounds, and nothing makes up for its unlucky ones. With the budget used up, a fleet stores about 64% of it if its limits are just under one trace, 90% if they're about ten, and 96% if they're a hundred.

## Deploys

A new name gets rates of 0 in its first round. To start a round sooner, a replacement ends its first line with the name of the instance that it replaces:

    metered 7 checkout web-9 179935200 web-1

Each operation is taken by itself. If the sender was counted for it in the round before, it gets just its own rate and limit. If only `OLD` was, it takes over `OLD`'s rate, and under `metered` its limit, headroom included. If neither was, it gets 0. The lines count under the sender's own name. An unknown name, or the sender's own, has no effect, so an instance can send the field all its life.

**In each round, a limit goes only to the first instance that asks for it by `metered`,** since the budget has those bytes only once. That one can ask again. Any other gets `0 0` for the operation, whether it's a replacement that comes second or `OLD` itself. A `report` holds no limit, and always gets the rate.

**In a deploy:**
1. Upgrade the server first, since an older one answers `OLD` with `bad-line 1`.
2. Give each new instance the name of a different old one.
3. Have the new one send its first request in some round N. The old one must have sent one in N − 1, or there's nothing left to take over.
4. In that first request, list every operation, with a count of 0 if there's nothing to count yet. The reply is for round N + 1, so leave the traffic with the old one until round N ends if you can.
5. Stop the old one:
   - **Under `report`, it goes on reporting until it has reported its last round of traffic.** If it serves until round N ends, its last request is in N + 1. The server can't know traffic that nobody reports, and would raise the rates.
   - **Under `metered`, its last request is in round N − 1,** which leaves its limits to the new one. Its last two rounds go unreported, so rates can rise, but the limits still hold the budget, to within one trace for each counted line.
   - If the service uses both words, before or after the deploy, go by the step for `report`, since those instances have no limits to stop them. From round N on, have every old one send `report`, which holds no limit.

While both instances report, each has its own lines, so **the overlap needs room in `lines_per_team`.** Replacing a whole team at once doubles its lines.

**The gaps that remain:**
- **Counts lost in a crash or restart still make rates too high,** whether it's an instance that stopped or the server. Under `report`, that can store many times the budget.
- A new instance records nothing in round N, though the old one has rates until that round ends.
- If the old one has already sent `metered` in round N, it keeps those limits, even if it then stops. The new one waits a round, as it would without `OLD`.
- A limit is taken over for only one round. After that, the new instance's limits come from its own lines, and a line with no requests beside busy ones earns only headroom, which is 0 when the budget is used up. So its limits are low in round N + 2, and until it has reported a whole round of traffic. Its rates don't dip.

## What's proved, and what's tested

These rules are proved for every config, and for any series of requests and rounds in one run of the server. **They're about reported traffic, and not about what's really stored.** Traffic that nobody reports makes rates too high.

- **Counting.** An instance's first line about an operation in a round counts exactly once, for its service's team, unless it's over a quota. A repeat adds nothing, even if it gives a larger size, and `OLD` makes no difference. The quota of lines is the config's, and no report changes another team's counts.
- **Rounds.** A report is accepted in only one round. A round never comes back, or gets a second plan. A plan is the division of one round's budget among the operations that were counted in the last round.
- **Demand.** An operation's demand is what was counted in the busiest of its last six rounds. If it had no call in those, it's one trace of the largest size that was counted in the last round, and its weight is 1.
- **The budget.** A plan never allots more than the budget, and leaves nothing over while there's demand for it. No operation is allotted more than its demand, and its rate is the highest at which that demand fits in its bytes.
- **Guaranteed shares.** Each team is allotted its own if it can use it, whatever the others ask for.
- **Minimums.** An operation's minimum is `minimum_traces` of its busiest round's traces, but no more than its demand, or a tenth of the budget, rounded up.
  - It's paid if all minimums fit in the reserve. It's also paid if its own team's fit in that team's guaranteed share plus its part of the reserve.
  - In that second case, an operation with at most `minimum_traces` requests in each recent round has rate 1 in the plan, if its demand is within that tenth.
  - If a minimum is cut, its team got at least that share and part, and spent it all on minimums. No team then gets more than its minimums plus its guaranteed share. The operation still gets its part of its team's bytes by weight.
- **Replies.** A known service's report about the last round is always answered with rates, and with limits too if it's `metered`. A listed rate is the plan's if the sender or its `OLD` was counted for that service's operation in the round before, and otherwise 0. Under `metered`, it's also 0 if another instance holds the limit. Limits are listed largest first.
- **Defaults.** A default is no higher than any rate or limit that it stands for. Under `metered`, it's exactly the lowest of them. So an operation that's left out of a reply can record less than its minimum, unless its line is sent again.
- **Limits.** A counted line's limit is exactly [its part of its operation's bytes, plus headroom](#byte-limits), and doesn't change during a round. It covers that line's bytes at its rate, rounded down. So it stops no [evenly spaced](#space-samples-evenly) sample of an instance that has just that line's requests and trace size. The limits that instances are told for a round add up to no more than the budget, whichever reply each goes by for each operation.
- **Taking over.** The limit listed for a sender is that of its own line of the round before, or else that of its `OLD`'s in the same service, or else 0. The first instance to ask for a limit by `metered` holds it for the round. Any other is told 0, even the one that sent the line. While nobody names `OLD`, every instance gets just its own rates and limits.
- **Bad input.** No datagram makes the code that answers it panic, and no reply is over 1,200 bytes.

Only tested:
- That the server keeps the counts of every request that it answers with rates or limits, with or without `OLD`. The proofs say only how a report is counted.
- That a request which gets `clock` or `error` takes nobody's limit.
- That an instance which reads the replies gets what was meant. Generated fleets, in generated configs, add up what they're told, default rates included, and set it against the budget. They check the shares, minimums and limits too, all from a log of what they sent.
- That a [deploy](#deploys) by these steps, with steady traffic, overspends no more than the same fleet without one. Under `metered`, the test leaves out the one trace that passes each limit.
- Reading reports and the config.
- The choice of what to leave out of a reply. A `rates` reply to nine drawn lines is compared with every other that would fit, and sending the left-out lines again ends with each listed. `limits` lists as many lines as fit, keeps ties in order, and always lists a line that's sent alone.
- The weight for errors, and that shares beyond the guaranteed ones follow the weights. The division is compared with dealing out bytes one at a time.
- That a call which is more than six rounds old changes no rate or limit. The proofs show that for demand, but not for weights.
- That the log has one line in a round for each team that's over a quota, whatever other teams send, and that its ending is for the right quota, as it stood at the first refused line. Picking the service with the most, from given counts, is proved.
- That a reply is at most three times the size of its request.
- Keeping time, and that a restart gives out no bytes for a round that was already planned.
- The largest sizes, in test/fleet.py and test/line_quota.py. Measured by hand, a team that fills the default quotas (NOTES.md) in every round takes 90 to 110 MB, 10 ms to plan, and 0.3 s of each round to answer, in full datagrams with the longest names. At 2,000,000 lines, it takes 570 to 650 MB, 55 ms and 3 s. Either word costs about the same, since each line's bytes are kept for both. If every line is taken over under `metered` in one round, the memory rises to 150 MB at the default quota. At 2,000,000 lines, that takes 980 MB, 130 ms and 4 s.

The server can't see what instances record. So the promise that a round stores at most the budget plus one trace for each counted line rests on every instance using `metered` and obeying its limits.

## The source

| In src/ | Has |
|-|-|
| main, config, rounds | the socket, the config file and the time |
| server, report, reply | the protocol |
| sampler, team | the state, and the turn from one round to the next |
| census, history | one round's counts, and the estimate from several |
| overflow | which quota refused a line, and who filled it |
| shares, plan, grants | division by weight, the plan in bytes, and its rates |
| limits, limit_promises | each counted line's byte limit, and the proofs of what limits promise |
| holders, takeover_promises | who has each limit in a round, and the proofs that limits still fit in the budget when they're taken over |
