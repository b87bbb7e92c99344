fn want(bytes: Bytes, weight: Weight = 1) -> Want { Want { bytes, weight } }

expect divide(100, []) == []
expect divide(0, [want(5)]) == [0]
expect divide(100, [want(10), want(0), want(20)]) == [10, 0, 20]
expect divide(100, [want(500, 3), want(500, 1)]) == [75, 25]
expect divide(10, [want(9), want(9), want(9)]) == [4, 3, 3]

test "unused allowance is passed along by weight, as often as it takes" {
  // The second can use its own 100, but not all of its part of what the first leaves.
  wants = [want(10), want(105), want(1000), want(1000, 2)]
  expect divide(500, wants) == [10, 105, 129, 256]
}

test "the largest amounts don't overflow" {
  greedy = want(Int.max_value(), 1000)
  half = max_supply / 2
  expect divide(max_supply, [greedy, greedy]) == [half, half]
}

// Deals one byte at a time, first until each want has its own part. Then at each turn around the
// table, a want gets as many as its weight.
fn deal(supply: Int, wants: [Want]) -> List<Int> {
  var hands = List.filled(wants.size, 0), left = supply
  total_weight = wants.sum(player => player.weight)
  for at, player in wants {
    while hands[at] < player.bytes and (hands[at] + 1) * total_weight <= supply * player.weight {
      hands[at] += 1
      left -= 1
    }
  }

  for _ in 0..supply {
    for at, player in wants {
      for _ in 0..player.weight {
        if left > 0 and hands[at] < player.bytes {
          hands[at] += 1
          left -= 1
        }
      }
    }
  }

  hands
}

test "dividing agrees with dealing out the bytes" (supply: u8, drawn: List<(u8, u8)>) {
  wants = drawn.map(((bytes, weight)) => want(bytes, 1 + weight % 5))
  expect divide(supply, wants).map(share => Int(share)) == deal(supply, wants)
}
