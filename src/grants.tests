import ./plan { Need }

fn operation(name: Str) -> Operation { Operation { service: "shop", name } }

fn application(name: Str, demand: Bytes) -> Application {
  need = Need { minimum: 0, demand, weight: 1 }
  Application { needs: TeamNeeds { weight: 1, operations: [need] }, operations: [operation(name)] }
}

test "a rate is an operation's bytes over its demand, rounded down" {
  budget = Budget { bytes: 300, reserve: 0 }
  grants = Grants(budget, [application("busy", 300), application("rare", 100)])
  expect grants.rate(operation("busy")) == 666_666_666
  expect grants.rate(operation("rare")) == full_rate
  expect grants.rate(operation("unknown")) == 0
}

expect grant_for(0, 0).rate == 0
expect grant_for(shares.max_supply, Int.max_value()).rate == 108_420
