import ./party { Party }
import ./samples { stay_on, summer, with_party }

fn shown(before: [Stay], after: [Stay]) -> List<Text> {
  difference(before, after).lines
    .map(line => "{line.date}: {line.quantity} {line.item} at {line.rate}")
}

test "a stay costs its fee, and each thing on each night" {
  crowd = Party { adults: 2, children: 3, vehicles: 4, dogs: 5, hookups: 6 }

  // 5 + 2 * (10 + 8 + 6 + 4 + 7.50 + 18)
  expect total(with_party(stay_on(10, [1, 1]), crowd)) == 112
}

test "a dropped night is refunded, an added one charged, and a kept one left out" {
  expect shown([stay_on(10, [1, 1])], [stay_on(11, [2, 2])]) == [
    "10: -1 pitch at 10.00",
    "10: -2 adult at 4.00",
    "12: 1 pitch at 10.00",
    "12: 2 adult at 4.00",
  ]
}

test "a kept night lists only what changed" {
  stay = stay_on(10, [1])
  expect shown([stay], [with_party(stay, Party { adults: 1, dogs: 2 })])
    == ["10: -1 adult at 4.00", "10: 2 dog at 1.50"]
}

test "nights that pass from one stay to another aren't listed" {
  (first, second) = (stay_on(10, [1]), stay_on(11, [1], summer))
  joined = Stay { ..first, nights: first.nights + second.nights }
  expect difference([first, second], [joined]) == Difference { booking_fee: -7, lines: [] }
}
