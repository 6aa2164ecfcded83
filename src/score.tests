import ./rambles { ramble, usual_seeds }

test "the printed score is the one that NOTES.md gives, and its lines add up to it" {
  moments = ramble(each(usual_seeds))
  expedition = moments[moments.size - 1]
  end = expedition.flight
  var expected = max(end.position.east - 175, 0) / 10
  for sight in Sight.all {
    if expedition.has_seen(sight) { expected += 50 }
  }

  if end.ending == :arrived {
    expected += 300 + 25 * (7 - end.load.jettisoned.size)
    if (end.position.east - 2975).pow(2) + (end.position.north - 680).pow(2) < 101 * 101 {
      expected += 200
    }
  }

  points =
    text(expedition).lines().filter_map(line => (try line.words().last()).replace(",", "").to_int())
  expect points.last() == expected
  expect points[..points.size - 1].sum() == expected
}
