# Trace sampling budget

This is a UDP server for an organization that can afford to store traces of only a fraction of its requests. Each instance of a service reports how busy its operations are, and the server tells it what share of their requests to record. The server divides one storage budget among teams by weight, passes unused allowance along, and gives every operation a minimum so that quiet ones stay visible. It can also give each instance byte limits, which hold the budget in a surge.

## Try it

Build the server and start it, in bash. It prints the address that it's listening on, and runs until it's stopped, so the `&` leaves it running in the background.

```bash
stet build
tmp/main --listen 127.0.0.1:5778 --config example.json &
```

Time is cut into numbered rounds. With example.json, each lasts ten seconds and has a budget of a million bytes. In the same shell, play an instance that sends the same counts in two rounds running. Each line of counts has the requests, the errors, the size of a trace and the operation.

```bash
exec 3<>/dev/udp/127.0.0.1/5778
for _ in 1 2; do
  sleep $(( 10 - $(date +%s) % 10 ))  # Wait for the next round.
  cat >&3 <<END
report 7 checkout web-1 $(( $(date +%s) / 10 - 1 ))
20000 0 1000 POST /orders
2 1 5000 POST /refunds
END
  dd bs=1200 count=1 status=none <&3
done
```

Within twenty seconds you'll have these two replies, with your own round numbers and times:

    rates 7 179935200 9400 10000 0
    0 POST /orders
    0 POST /refunds
    rates 7 179935201 9400 10000 0
    0.0495 POST /orders
    1 POST /refunds

The first rates are 0, since the server didn't know this instance yet. The second reply says to record every refund, and 4.95% of orders, which uses up the rest of the budget.

The server is still running. Stop it with `kill $!`.

## How the budget is divided

As each round begins, the server makes a plan for the operations that were counted in the last one.

1. An operation's **demand** is the bytes that recording all of its requests would have taken, in the busiest of its last six rounds. If it had no call in those, its demand is one trace, of the largest size that was counted for it in the last round.
2. Its **minimum** is `minimum_traces` traces, but no more than its demand, or than a tenth of the round's budget, rounded up. Minimums are paid from a part of the budget called the **reserve**. If they don't all fit, teams divide the reserve by weight.
3. A team's **guaranteed share** is its part, by weight, of the budget outside the reserve. What it can't use pays any minimums that are still short, and then goes to the other teams by weight.
4. A team pays its operations' minimums first, and divides the rest among them by weight. An operation's weight is 1, plus 1 for each whole percent of its requests that failed in its worst recent round, up to 10. A team that can't pay all of its minimums divides its bytes among them by weight.
5. An operation's **rate** is its bytes over its demand, rounded down to nine places.

## Running a server

The config is a JSON file, which is read once at the start. The exit code is 2 for a bad option or config, and 0 after SIGTERM.

| Field | Means | Range | Default |
|-|-|-|-|
| `bytes_per_second` | the budget | 0 to 10^12 | |
| `teams` | each has a `name`, a `weight` and its `services` | weights are 1 to 1,000 | |
| `round_seconds` | how often instances report, and rates change | 1 to 600 | 10 |
| `minimum_traces` | the traces that each operation should get in a round | 1 to 10,000 | 5 |
| `reserve_percent` | the part of the budget that pays minimums before anything else | 0 to 100 | 20 |
| `lines_per_team` | each team's quota of lines | 1 to 2,000,000 | 250,000 |

### Quotas

Three quotas apply in each round. A line that would go over one isn't counted, so it earns no rate or limit.

| Quota | The log line ends with |
|-|-|
| A team can report `lines_per_team` lines, at one for each operation of each instance. | `; SERVICE has the most lines` |
| A team can report 10,000 operations. | `; SERVICE has the most operations` |
| An operation's requests can come to 10^14 bytes of traces. | nothing more |

The server logs one line in a round for each team that goes over. It names the service of the first refused line, which may be only a victim, and then the one that had most of the quota:

    team payments is over a quota, starting with a line from checkout; billing has the most operations

If a team has too many operations, look for names with IDs in them. If it has too many lines, raise `lines_per_team`.

### Sizing a machine

These figures were measured by hand, for one team that fills its quotas in every round, with full datagrams and the longest names. Asking for byte limits costs about the same as asking for rates alone.

| Lines in a round | Memory | Making the plan | Answering, in each round |
|-|-|-|-|
| 250,000 | 90 to 110 MB | 10 ms | 0.3 s |
| 2,000,000 | 570 to 650 MB | 55 ms | 3 s |

If a deploy takes over every line's byte limit in one round, the memory for 250,000 lines rises to 150 MB. For 2,000,000, it then takes 980 MB, 130 ms and 4 s.

## Writing a client

**During round N, an instance reports its counts for round N − 1, and is told its rates for round N + 1.** It records nothing in a round for which it has no rates. It should report at a random point in the first half of each round, and send again until it gets a reply. Repeats are always safe, since only its first counted line about an operation counts in a round.

A request is one datagram, with single spaces between its fields. An instance can split its lines over any number of requests.

    report ID SERVICE INSTANCE ROUND [OLD]
    REQUESTS ERRORS TRACE_BYTES OPERATION
    …

- `ID` is any unsigned 64-bit number, which the reply echoes. `ROUND` is the round that was counted.
- `SERVICE` and `INSTANCE` are up to 64 ASCII characters, with no spaces. Each running instance of a service needs its own name. The optional `OLD` names the instance that this one [replaces](#deploys).
- `REQUESTS` is 0 to 10^9, and includes the `ERRORS`. `TRACE_BYTES` is a typical trace's size, from 1 to 10^9. List an operation even if its count is 0, and give it a realistic size, since the plan may set aside one such trace.
- `OPERATION` is the rest of the line. It's up to 200 bytes of UTF-8, with no ASCII control characters, and no space at either end. A request can name it only once.

| Reply | Means |
|-|-|
| `rates ID N LEFT_MS LENGTH_MS DEFAULT`, then lines of `RATE OPERATION` | It's round N. Start using these rates in `LEFT_MS`, and use them for `LENGTH_MS`. |
| `clock ID N LEFT_MS LENGTH_MS` | It's round N, and the report wasn't about N − 1, so it wasn't counted. Report on round 0 to learn the time. |
| `error ID unknown-service` | The service isn't in the config. |
| `error ID bad-line NUMBER` | Nothing in the report was counted. The header is line 1. |

A datagram that doesn't begin with `report ID` or `metered ID` gets no reply.

A reply is at most 1,200 bytes, so it may leave out some of the request's operations. Those get `DEFAULT`, which is the lowest of their rates. Send their lines again until each is listed. An operation that the instance didn't report has rate 0.

### Byte limits

A request that begins with `metered` in place of `report` is counted in the same way, but its reply also says at how many bytes to stop:

    limits ID N LEFT_MS LENGTH_MS DEFAULT_RATE DEFAULT_LIMIT
    RATE LIMIT OPERATION
    …

The defaults are the lowest rate and the lowest limit that were left out. `LIMIT` is in bytes, for this instance and operation, in the round that the rate is for. A later reply replaces a limit, and never adds to it. An instance obeys its limits like this:

1. It samples evenly. It keeps a fraction for each operation, and adds the rate to it at each request. When that reaches 1, it takes 1 off and samples the request. The fraction can start anywhere below 1, and **carries over from round to round.**
2. It counts the operation's typical `TRACE_BYTES` as a trace starts, and corrects that when the trace ends.
3. It starts no more traces of the operation once the round's bytes are **over** the limit. So even a limit of 0 allows one trace.

**If every instance does so, a round stores at most the budget plus one trace for each counted line.** Running traces that turn out larger than the typical size add their excess.

A limit comes from a line that was counted in the round before. It's that line's part of its operation's bytes, in proportion to `REQUESTS` times `TRACE_BYTES`, plus **headroom** for traffic to grow into. Headroom is the unallotted bytes, divided by weight among the teams that had a line counted, and then equally among each team's lines. It changes no rate.

To change a fleet over, upgrade the server first, since an older one doesn't answer `metered`. Then change the instances at any pace. One that keeps its name misses no round.

### Deploys

A new name gets rates of 0 in its first round. To start a round sooner, a replacement ends its first line with the name of the instance that it replaces:

    metered 7 checkout web-9 179935200 web-1

For each operation that only `OLD` was counted for in the round before, the sender takes over `OLD`'s rate, and under `metered` its whole limit. An unknown name, or the sender's own, has no effect, so an instance can send the field all its life.

**In each round, a limit goes only to the first instance that asks for it by `metered`,** since the budget has those bytes only once. Any other gets a rate and a limit of 0, even `OLD` itself. A `report` holds no limit, and always gets the rate.

Deploy by these steps:

1. Upgrade the server first, since an older one answers `OLD` with `bad-line 1`. Leave room in `lines_per_team`, since the old and the new instance each have their own lines.
2. Give each new instance the name of a different old one as its `OLD`.
3. Have the new one send its first request in some round N, listing every operation. The old one must have sent one in N − 1. Leave the traffic with the old one until round N ends, if you can.
4. Stop the old one:
   - **Under `report`, it goes on reporting until it has reported its last round of traffic,** or the rates would rise. If it serves until round N ends, its last request is in N + 1.
   - **Under `metered`, its last request is in round N − 1,** which leaves its limits to the new one. Its last two rounds go unreported, so rates can rise, but the limits still hold.
   - If the service uses both words, before or after the deploy, go by the step for `report`, and have every old instance send `report` from round N on.

## Known limitations

**More than the budget can be stored.**
- The server can't see what instances record. If traffic jumps, instances that send `report` overspend until the rates follow, three rounds later.
- Counts that are lost when an instance crashes or the server restarts make the rates too high. Under `report`, that can store many times the budget.
- A job that runs less often than every six rounds is planned as one trace each time. Under `report` its whole run can be recorded, and under `metered` it may get only two traces.
- Instances that share a name each get the whole limit, so ten of them can store ten times as much.
- One trace for each counted line can be far more than a small budget. With example.json, one call to each of 40 idle routes on 1,000 instances, at 5,000 bytes a trace, stores 200 times the budget with every limit obeyed.

**An operation can record less than you'd expect.**
- One burst can hide a quiet operation for six rounds, since its rate is set for the burst all that time.
- Many idle or unused routes can starve a small budget, since each is allotted a trace and they have no joint cap. With example.json, 300 lines of `0 0 5000` take a busy operation in their team from rate 0.05 to about 0.00017. A longer `round_seconds` helps.
- A reserve of 100% leaves no guaranteed share, so one team's minimums can take nearly all of the budget from another's busy operations.
- One service can use up its team's quotas, and the team's other services then get no rates for their refused lines.
- A default can be far below an operation's rate, and even its minimum. One new operation makes a crowded `limits` reply's defaults `0 0`.
- Byte limits cut short an instance that gets busier, or whose traces vary in size. It can't use what a quieter one leaves.
- Sampling at random under byte limits stores less, even with steady traffic. With the budget used up, a fleet stores about 64% of it if its limits are just under one trace, 90% if they're about ten, and 96% if they're a hundred.

**A deploy leaves gaps.**
- A new instance records nothing in its first round, N. If the old one has already sent `metered` in N, it keeps those limits, and the new one waits another round.
- A limit is taken over for only one round. So the new instance's limits are low, or even 0, from round N + 2 until it has reported a whole round of traffic. Its rates don't dip.

**The server has no accounts, and no storage.**
- Nobody signs in, so anyone who can reach the port can report as any service. That can change its team's rates, take over its limits, and use up what other teams would have borrowed. Run the server on a private network.
- It keeps nothing on disk, so a restart stops recording for a round or two.

## What's proved, and what's only tested

The compiler proves these rules for every config, and for any series of requests in one run of the server. **They're about the traffic that's reported, and not about what's really stored.**

- An instance's first line about an operation in a round counts exactly once, unless it's over a quota. A repeat adds nothing, however late it comes, and naming `OLD` makes no difference. No report changes another team's counts.
- Each round has only one plan, whose demands, minimums and rates are as [steps 1, 2 and 5](#how-the-budget-is-divided) define them. It never allots more than the budget, or more to an operation than its demand, and it leaves nothing over while there's demand for it.
- Each team is allotted its guaranteed share if it can use it, whatever the others ask for.
- An operation gets its minimum if all minimums fit in the reserve. It also does if its own team's minimums fit in that team's guaranteed share plus its part of the reserve. In that second case, an operation that had at most `minimum_traces` requests in each recent round has rate 1 in the plan, so long as its demand is within a tenth of the budget.
- A known service's report about the last round is always answered. A listed rate is the plan's if the sender or its `OLD` was counted for that operation in the round before, and otherwise 0. Under `metered`, it's also 0 if another instance holds the limit. No default is higher than a rate or a limit that it stands for.
- A line's limit is its part of its operation's bytes plus headroom, and only the first instance to ask for it in a round is given it. The limits that are given in a round add up to no more than the budget.
- A listed limit stops no evenly spaced sample, if the instance has just the requests and the trace size of the line that it came from.
- No datagram makes the code that answers it panic. No reply is over 1,200 bytes, which the code checks as it writes each one.

The rest is only tested:

- The tests check that requests and the config are read correctly, that the server keeps the counts of every request that it accepts, and that a refused request takes nobody's limit.
- Generated fleets read the text of their replies, and check it against the budget, the shares, the minimums and the limits, by a slow model of the rules.
- The weight for errors is tested, as is that bytes beyond the guaranteed shares follow the weights, and that a call more than six rounds old changes no rate or limit.
- Generated deploys by the steps above overspend no more than the same steady fleet does without one. Under `metered`, that leaves out the one trace that passes each limit.
- What a crowded reply leaves out is compared with the other replies that would fit. The tests also check that sending those lines again ends with each listed, and that no reply is more than three times the size of its request.
- The quota log and the keeping of time are tested, as is that a restart gives out no bytes for a round that was already planned.
- The scripts in test/ run the largest sizes through the built server.

To check all of this, run `stet prove --thorough` and then `stet test --thorough --scripts`.

## The source

NOTES.md has the rules that must always hold, and finer points such as ties and rounding.

| In src/ | Has |
|-|-|
| main, config, rounds | the socket, the config file and the time |
| server, report | answering a datagram, and reading a request |
| reply, reply_rates, reply_limits | writing the replies |
| crowding | what a crowded `rates` reply leaves out |
| sampler, team | the state, and the turn from one round to the next |
| sampler_reports, sampler_limits | counting a report and finding its rates, and giving out limits |
| census, overflow, history | one round's counts and quotas, who filled a quota, and the estimate from several rounds |
| shares, plan, grants | division by weight, the plan in bytes, and its rates |
| limits, holders | each counted line's byte limit, and who has it in a round |
| rate_promises, limit_promises, takeover_promises | the proofs of what rates, limits and taking over promise |

A module's tests are beside it, in a .tests file of the same name. These others test a whole server, or help to:

| In src/ | Has |
|-|-|
| examples, metered, takeover | worked examples of `report`, `metered` and `OLD` |
| fleet, deploy, sampling, old_calls | generated fleets, deploys, even sampling and forgotten calls |
| helpers, drawn | sending requests and reading replies, and the configs and requests that are generated |
| logbook | the slow model |
