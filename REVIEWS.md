# Reviews

## 2027-01-08, at 0508fc0

I found one bug. Unless it says otherwise, each case has example.json's teams and 1,000,000 bytes a round, and its requests are from `checkout`. "Orders" is the line `20000 0 1000 POST /orders`, and "zero" is `0 0 1000 POST /orders`.

### What I tried, on the built server
- 40 random configs for 70 rounds each, with both words, `OLD`, repeats, wrong rounds, quotas, silences and crowded replies. All 484,000 answers about an operation, and the logs, matched a separate model.
- Rolling deploys with steady traffic, under both words, with and without `OLD`, adding up what the fleet would store.
- Restarts within a round and within a deploy, a paused server, a stranger, and 30 replacements asking for one limit at once.
- The edges of the fields, odd UTF-8, operations that look like requests, 50,000 damaged datagrams, IPv6, and bad or cut configs.
- Full datagrams, 10,000 teams, and 2,000,000 lines taken over in every round (about 860 MB and 3 s a round, within README.md's figures).

### Bug 1: a deploy that follows README.md overspends the budget under `report`, with steady traffic
**Input.** Ten instances each send `2000 0 1000 POST /orders` by `report` in every round, and get 0.05. Replace two a round, as in TICKET.md, with N from 1 to 5, and just as README.md's "Deploys" says:
- The old instance sends its last request in round N − 1, and keeps the traffic until round N ends.
- The new one names it. It sends zero in rounds N and N + 1, since it served nothing in the rounds that those are about, and `2000 0 1000 POST /orders` from N + 2.

**The right answer** is a rate of 0.05 throughout. The fleet serves 20,000,000 bytes in every round, no datagram is lost, and every count is true. SPEC.md's budget should hold then. README.md warns of overspending only "if traffic jumps", and every gap that it gives for a deploy is about recording less.

**What it did.** In round 7 all ten are told `0.0625 POST /orders`, so round 8 stores **125% of the budget**, with no warning.
- A slower deploy overspends for longer. At one instance a round, six rounds running store 111%, 125%, 125%, 125%, 125% and 111%.
- With a restart, it can be **20 times the budget for two rounds**. web-1 sends orders for the last time in round N − 1, and then the server restarts. web-9 replaces it as above, with orders from N + 2. It's told `1 POST /orders` in rounds N + 1 and N + 2. The same restart with no deploy gives 0, and then 0.05.
- The rolling deploys reach 125% without `OLD` too. Under `metered`, the rates rise in the same way, but the limits hold the budget.

### Gaps for the owner to decide
README.md or NOTES.md names each of these, so I don't count them as bugs. I saw each one.
1. **A metered deploy still loses much of its recording.** The deploy above stores 100%, 100%, 80%, 60%, 60%, 60% and 60% of the budget. Without `OLD`, its low is 40%. Replacing nine of the ten at once leaves a round at 11%. Is that enough for what the ticket wanted?
2. **A running instance can lose its own limit,** though TICKET.md says that a counted sender "gets just its own". web-1 sends orders by `metered`. In the next round web-9 names it first, and web-1 gets `0 0`. If the replacement keeps crashing, and comes back first under a new name each round, web-1 goes on serving and records nothing. In the other order, it's web-9 that gets `0 0`. This is NOTES.md's first open question.
3. **A rate that's shared under `report` can overspend with no rise in traffic,** which NOTES.md's second open question doesn't allow for. web-1 and web-9, which names it, run side by side, and each sends `10000 0 1000 POST /orders`. The server restarts after web-9's report and before web-1's. In the next round both get 0.1, which is twice the budget.
4. **Overlap in a deploy can push a bystander over the quota.** With `lines_per_team` at 2, web-1 and its replacement both report in one round. web-2 reports after them, and gets `0 0` in the next.
5. **A stranger can overspend the budget.** Zero, sent first in web-1's name, makes web-1's orders a repeat. With no calls remembered, web-1's next `report` gets rate 1, which is 20 times the budget. An honest surge under `report` does the same.
6. **One new operation makes a crowded reply's defaults `0 0`,** and deploys are when those appear. A replacement with 100 old routes and one new one is told just 29 of its limits until it sends the rest again, though it holds them all.
7. **Unused routes can starve a busy one.** 300 lines of `0 0 5000` take orders to 0.00017. The owner has already accepted this.

## 2027-01-08, a second review, at 44ba53d

I looked where the first review didn't, and found one small bug. The terms above hold here too. "Route K" is `GET /api/v2/listings/route-K`.

### What I tried, on the built server
- What a crowded `rates` reply leaves out, against the best possible reply, for 100 random services with names of mixed lengths.
- Fleets of up to 300,000 lines that send left-out lines again until each is listed. All finished.
- Instances that sample at random, periodic jobs, one huge trace, a shared name, budgets of 0 to 9 bytes, a reserve of 100%, and the quotas of operations and bytes.
- A log that's unread, closed or on a full device, SIGTERM and SIGINT in a flood, a second server on the port, callers that vanish, and replies sent back as requests.
- A config reached through links or overwritten in use, and README.md's "Try it".
- 240 rounds with ever new names for instances and operations. Memory stayed at 32 to 34 MB.

### Bug 2: a crowded `rates` reply silences operations that it has room for
NOTES.md says that such a reply "leaves out the operations that lose the least rate by getting the default", and that each one cut to 0 loses 1. These two replies lose far more than they need to. Neither overspends, and an instance that sends the left-out lines again gets its exact rates. Both are to `report 7` from web-1, with example.json, while `LEFT_MS` has four digits.

**Input A, a reply that just fits.** In the first round, send orders, and `1 0 1000` for routes 100 to 199. In the second, send those again, then `0 0 1000` for routes 200 to 233, and `0 0 1000 POST /refunds/bulk`.
- **The right answer** has default 1, and lists orders at 0.045 and the 35 new operations at 0. That's 1,193 bytes, within the 1,200, and loses nothing.
- **What it did.** The default is 0, and only routes 165 to 199 are listed. So **66 operations are cut to 0, orders among them.** With `POST /refunds` as the last name, nothing is lost.

**Input B, names of mixed lengths.** In the first round, send orders, `1000 0 1000` for routes 100 to 123, and `1 0 1000` for five names of 200 bytes. In the second, send those again, and `0 0 1000` for routes 200 to 239.
- **The right answer** has default 0, and lists orders, the 24 old routes and one long name. That's 1,167 bytes, and cuts 4 operations to 0.
- **What it did.** It lists the five long names and routes 121 to 123. So **22 are cut to 0, orders among them.**
- Milder cases are common. With names of 10 to 70 bytes, 67 of the 100 random replies lost more than the best one, and 28% more in all.

### More gaps for the owner to decide
Each follows from a rule in README.md or NOTES.md, so I don't count them as bugs. I saw each reply, and worked out what would be stored from it.
1. **A periodic job gets its bytes only while it's idle.** Beside orders, a job has `20000 0 1000` in every twelfth round, and no requests otherwise. Every run meets rate 1, so under `report` that round stores **21 times the budget,** every two minutes. Under `metered` its limit is 1000, or two traces, though `minimum_traces` is 5. Under both, it then holds half the budget for six idle rounds.
2. **Steady traffic is cut short under `metered`, if instances sample at random.** 100 instances each send `200 0 10240 POST /orders`, and get `0.004882812 10000`. With just that traffic in every round, they store **64% of the budget,** against 100% by the rate alone. With limits of ten traces it's 92%, and with a hundred, 97%. The limits are as specified, but README.md and rule 11 say that "steady traffic isn't cut short", which takes evenly spaced sampling. Nothing tells users so.
3. **One huge trace holds half the budget indefinitely.** Beside orders, send `1 0 50000000 POST /export` once, and `0 0 5000 POST /export` ever after. Orders falls from 0.04975 to 0.022625, and the export from 1 to 0.01095. Both were the same 27 rounds later.
4. **One service can silence the others in its team.** If `billing` reports 10,000 names first in each round, such as URLs with IDs in them, `checkout`'s orders gets 0. The log names `checkout`, and never `billing`. Likewise, one instance's `100000 0 1000000000 POST /orders` gives a later instance `0 0`.
5. **"One trace for each counted line" can dwarf the budget.** 1,000 instances list 40 routes as `0 0 5000`, and get rate 1 and limit 25. One call to every route of every instance, as from a scanner, stores 200 times the budget with every limit obeyed.
6. **A shared name multiplies a limit, with no warning.** Ten instances that are all called `localhost` send `2000 0 1000 POST /orders` from ten ports. Each gets `0.5 1000000`, which is ten times the budget in all.
7. **A reserve of 100% leaves no guaranteed share.** `search`'s 300 lines of `0 0 5000` then take the other team's orders to 0.00025, against 0.03025 at the default reserve.
8. **One burst hides a quiet operation for six rounds.** Beside orders, refunds has `2 0 5000` in each round, and `20000 0 5000` once. It then gets 0.0051 for six rounds, so it most likely records nothing in them.
