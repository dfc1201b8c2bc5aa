// Sends the numbers from 0 to 99, and returns the network once all that will arrive has.
fn after_sending(faults: Faults, seed: u64, edit arrived: List<Int>) -> Network<Int> {
  var network = new<Int>(faults, random.new(seed))
  for number in 0..100 { network.send(number) }
  while network.next() is some(number) { arrived.push(number) }
  network
}

test "with no faults, everything arrives once and soon, but not in order" {
  var arrived = List<Int>()
  network = after_sending(Faults {}, 1, edit arrived)
  expect arrived.sorted() == List.filled_by(100, number => number)
  expect not arrived.is_sorted()
  expect network.now <= max_delay_ms
}

test "the traffic's counts match what arrives" (faults: Faults, seed: u64) {
  var arrived = List<Int>()
  network = after_sending(faults, seed, edit arrived)
  expect network.traffic.sent == 100
  expect Set.of(arrived).size == 100 - network.traffic.lost
  expect arrived.size == Set.of(arrived).size + network.traffic.repeated
  if network.traffic.late > 0 { expect network.now > max_delay_ms }
}

test "a network that loses everything still keeps its timers, and can be mended" {
  var network = new<Int>(Faults { lost: 100 }, random.new(1))
  network.send(1)
  network.schedule(50, 2)
  network.schedule(50, 3)
  network.mend()
  network.send(4)
  expect [network.next(), network.next(), network.next(), network.next()]
    == [some(4), some(2), some(3), none]
  expect network.now == 50
}
