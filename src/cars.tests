import server/scenarios { anonymous, kill, start }
import ./account { joined, signed_in }
import ./club { new_club, new_tourer, stamp }
import ./main { play }

test "a car's numbers are shown to its owner and the experts, and not even to the admin"
    with scenarios {
  play(() => {
    club = new_club()
    reading = Server.cars.one(club.tourer)
    for insider in [copy club.ann, copy club.eve] {
      expect insider.send(reading).markings.map(it => it.stamp.number else 0) == [4321, 12345, 0]
    }

    for outsider in [joined("bo"), signed_in("admin")] {
      expect outsider.send(reading) fails e and e.kind is :not_found
    }

    expect anonymous().send(reading) fails e and e.kind is :signed_out
  })
}

test "an expert can see a member's car, but can't change or remove it" with scenarios {
  play(() => {
    club = new_club()
    description = club.eve.send(Server.cars.one(club.tourer)).description
    change = Edit.of(stamp(club.series.ke, 12345), stamp(club.series.ke, 1))
    expect club.eve.send(Server.cars.correct(club.tourer, :engine, change)) fails e
      and e.message == "Only the car's owner can do that."
    expect club.eve.send(
      Server.cars.describe(club.tourer, Edit.of(description, description))
    ) fails e and e.kind is :forbidden
    expect club.eve.send(Server.cars.remove(club.tourer, Seen.of(description))) fails e
      and e.kind is :forbidden
  })
}

test "an assembly can't be given another assembly's series, or one that isn't listed"
    with scenarios {
  play(() => {
    club = new_club()
    for wrong in [stamp(club.series.kc, 1), stamp("no-such-series", 1)] {
      var car = new_tourer(club.series, none)
      car.stamps.engine = wrong
      expect club.ann.send(Server.cars.add(car)) fails e and e.message.contains("engine series")
      change = Edit.of(stamp(club.series.ke, 12345), wrong)
      expect club.ann.send(Server.cars.correct(club.tourer, :engine, change)) fails e
        and e.message.contains("engine series")
    }
  })
}

test "a car is added once, even if it's sent again after a restart" with scenarios {
  play(() => {
    club = new_club()
    same_call = club.ann.with_header("idempotency-key", "second-car")
    id = same_call.send(Server.cars.add(new_tourer(club.series, 7)))
    kill()
    start([])
    expect same_call.send(Server.cars.add(new_tourer(club.series, 7))) == id
    expect club.ann.send(Server.cars.mine()).map(car => car.id) == [copy club.tourer, id]
  })
}
