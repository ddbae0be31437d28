import ./samples { link }
import ./scenario { Span }

test "loss_percent loses that share of the messages, and every one is billed" {
  for (loss_percent, least, most) in [
    (0, 2000, 2000),
    (1, 1960, 1995),
    (30, 1330, 1470),
    (100, 0, 0),
  ] {
    var satellite = Satellite(Link { ..link(10), loss_percent }, 1, 30, random.new(1)), arrived = 0
    for _ in 0..2000 {
      if satellite.carry(1, 3) { arrived += 1 }
    }

    expect least <= arrived <= most
    expect satellite.billed == [6000]
  }
}

test "an outage loses the messages of its days, which are billed to their own periods" {
  terms = Link { ..link(10), period_days: 3, outages: [Span { from: 3, to: 4 }] }
  var satellite = Satellite(terms, 1, 7, random.new(1)), arrived = List<Day>()
  for day in 1..=7 {
    if satellite.carry(day, day) { arrived.push(day) }
  }

  expect arrived == [1, 2, 5, 6, 7]
  expect satellite.billed == [1 + 2 + 3, 4 + 5 + 6, 7]
}
