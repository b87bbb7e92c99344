# Reviews

## 2027-01-08, at 0508fc0

I found one bug. Unless it says otherwise, each case has example.json's teams and 1,000,000 bytes a round, and its requests are from `checkout`. "Orders" is the line `20000 0 1000 POST /orders`, and "zero" is `0 0 1000 POST /orders`.

### What I tried, on the built server
- 40 random configs for 70 rounds each, with both words, `OLD`, repeats, wrong rounds, quotas, silences and crowded replies. All 484,000 answers about an operation, and the logs, matched a separate model.
- Rolling deploys with steady traffic, under both words, with and without `OLD`, adding up what the fleet would store.
- Restarts within a round and within a deploy, a paused server, a stranger, and 30 replacements asking for one limit at once.
- The edges of the fields, odd UTF-8, operations that look like requests, 50,000 damaged datagrams, IPv6, and bad or cut configs.
- Full datagrams, 10,000 teams, and 2,000,000 lines taken over in every round (about 860 MB and 3 s a round, within README.md's figures).

### Bug 1: a deploy that follows README.md overspends the budget under `report`, with steady traffic
**Input.** Ten instances each send `2000 0 1000 POST /orders` by `report` in every round, and get 0.05. Replace two a round, as in TICKET.md, with N from 1 to 5, and just as README.md's "Deploys" says:
- The old instance sends its last request in round N − 1, and keeps the traffic until round N ends.
- The new one names it. It sends zero in rounds N and N + 1, since it served nothing in the rounds that those are about, and `2000 0 1000 POST /orders` from N + 2.

**The right answer** is a rate of 0.05 throughout. The fleet serves 20,000,000 bytes in every round, no datagram is lost, and every count is true. SPEC.md's budget should hold then. README.md warns of overspending only "if traffic jumps", and every gap that it gives for a deploy is about recording less.

**What it did.** In round 7 all ten are told `0.0625 POST /orders`, so round 8 stores **125% of the budget**, with no warning.
- A slower deploy overspends for longer. At one instance a round, six rounds running store 111%, 125%, 125%, 125%, 125% and 111%.
- With a restart, it can be **20 times the budget for two rounds**. web-1 sends orders for the last time in round N − 1, and then the server restarts. web-9 replaces it as above, with orders from N + 2. It's told `1 POST /orders` in rounds N + 1 and N + 2. The same restart with no deploy gives 0, and then 0.05.
- The rolling deploys reach 125% without `OLD` too. Under `metered`, the rates rise in the same way, but the limits hold the budget.

### Gaps for the owner to decide
README.md or NOTES.md names each of these, so I don't count them as bugs. I saw each one.
1. **A metered deploy still loses much of its recording.** The deploy above stores 100%, 100%, 80%, 60%, 60%, 60% and 60% of the budget. Without `OLD`, its low is 40%. Replacing nine of the ten at once leaves a round at 11%. Is that enough for what the ticket wanted?
2. **A running instance can lose its own limit,** though TICKET.md says that a counted sender "gets just its own". web-1 sends orders by `metered`. In the next round web-9 names it first, and web-1 gets `0 0`. If the replacement keeps crashing, and comes back first under a new name each round, web-1 goes on serving and records nothing. In the other order, it's web-9 that gets `0 0`. This is NOTES.md's first open question.
3. **A rate that's shared under `report` can overspend with no rise in traffic,** which NOTES.md's second open question doesn't allow for. web-1 and web-9, which names it, run side by side, and each sends `10000 0 1000 POST /orders`. The server restarts after web-9's report and before web-1's. In the next round both get 0.1, which is twice the budget.
4. **Overlap in a deploy can push a bystander over the quota.** With `lines_per_team` at 2, web-1 and its replacement both report in one round. web-2 reports after them, and gets `0 0` in the next.
5. **A stranger can overspend the budget.** Zero, sent first in web-1's name, makes web-1's orders a repeat. With no calls remembered, web-1's next `report` gets rate 1, which is 20 times the budget. An honest surge under `report` does the same.
6. **One new operation makes a crowded reply's defaults `0 0`,** and deploys are when those appear. A replacement with 100 old routes and one new one is told just 29 of its limits until it sends the rest again, though it holds them all.
7. **Unused routes can starve a busy one.** 300 lines of `0 0 5000` take orders to 0.00017. The owner has already accepted this.
