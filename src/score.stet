// What the Geographical Society makes of a finished expedition.
import ./expedition { Expedition }
import ./flight { Flight }
import ./land
import ./load { Item }
import ./sights { Sight }

const port_range = 100

data Award { reason: Text, points: Int }

pub fn has_made_port(end: Flight) -> Bool {
  end.ending == :arrived and end.position.km_to(land.port_aurel) <= port_range
}

fn awards(expedition: Expedition) -> List<Award> {
  end = expedition.flight
  east = max(end.position.east - land.launch_field.east, 0)
  seen = Sight.all.count(sight => expedition.has_seen(sight))
  var earned: List<Award> = [
    Award { reason: "{east.with_commas()} km flown east", points: east / 10 },
    Award { reason: "{seen} of {Sight.all.size} wonders seen", points: 50 * seen },
  ]
  if end.ending == :arrived {
    kept = Item.all.count(item => end.load.has(item))
    earned.push(Award { reason: "the crossing", points: 300 })
    earned.push(Award { reason: "{kept} of {Item.all.size} belongings kept", points: 25 * kept })
  }

  if has_made_port(end) {
    earned.push(Award { reason: "landing at Port Aurel", points: 200 })
  }

  earned
}

pub fn text(expedition: Expedition) -> Text {
  earned = awards(expedition)
  total = Award { reason: "SCORE", points: earned.sum(award => award.points) }
  earned.map(line).join("") + line(total)
}

fn line(award: Award) -> Text {
  "  {award.reason.pad_end(26)}{award.points.with_commas().pad_start(6)}\n"
}
