import test_tabs { css }
import server/scenarios { anonymous, becomes_true, kill, start }
import ./account { joined, signed_in }
import ./club { fill_in_answer, new_club, new_tourer, stamp }
import ./main { play }
import ./people { id_of }

test "a car's numbers are shown to its owner and the experts, and not even to the admin"
    with scenarios {
  play(() => {
    club = new_club()
    reading = Server.cars.one(club.tourer)
    for insider in [copy club.ann, copy club.eve] {
      expect insider.send(reading).markings.map(it => it.stamp.number else 0) == [4321, 12345, 0]
    }

    for outsider in [joined("bo"), signed_in("admin")] {
      expect outsider.send(reading) fails e and e.kind is :not_found
    }

    expect anonymous().send(reading) fails e and e.kind is :signed_out
  })
}

test "an expert can see a member's car, but can't change or remove it" with scenarios {
  play(() => {
    club = new_club()
    description = club.eve.send(Server.cars.one(club.tourer)).description
    change = Edit.of(stamp(club.series.ke, 12345), stamp(club.series.ke, 1))
    expect club.eve.send(Server.cars.correct(club.tourer, :engine, change)) fails e
      and e.message == "Only the car's owner can do that."
    expect club.eve.send(
      Server.cars.describe(club.tourer, Edit.of(description, description))
    ) fails e and e.kind is :forbidden
    expect club.eve.send(Server.cars.remove(club.seen_tourer())) fails e and e.kind is :forbidden
  })
}

test "an assembly can't be given another assembly's series, or one that isn't listed"
    with scenarios {
  play(() => {
    club = new_club()
    for wrong in [stamp(club.series.kc, 1), stamp("no-such-series", 1)] {
      var car = new_tourer(club.series, none)
      car.stamps.engine = wrong
      expect club.ann.send(Server.cars.add(car)) fails e and e.message.contains("engine series")
      change = Edit.of(stamp(club.series.ke, 12345), wrong)
      expect club.ann.send(Server.cars.correct(club.tourer, :engine, change)) fails e
        and e.message.contains("engine series")
    }
  })
}

test "a car is added once, even if it's sent again after a restart" with scenarios {
  play(() => {
    club = new_club()
    same_call = club.ann.with_header("idempotency-key", "second-car")
    id = same_call.send(Server.cars.add(new_tourer(club.series, 7)))
    kill()
    start([])
    expect same_call.send(Server.cars.add(new_tourer(club.series, 7))) == id
    expect club.ann.send(Server.cars.mine()).map(car => car.id) == [copy club.tourer, id]
  })
}

// ## Through the page

test "a member adds a car, is told of a mistyped number, and fills in an unknown one later"
    with scenarios, test_tabs {
  play(() => {
    _ = new_club()
    tab = joined("bo").open_tab("/")
    expect tab.has_text(css("main"), "Begin by adding your car.")
    tab.click("Add a car")
    tab.type("Make and model", "Kestrel Saloon")
    tab.type("Year", "1936")
    tab.type("Chassis series", "Kestrel (KC)")
    tab.type("Chassis number", "5002")
    tab.type("Engine series", "Merlin (ME)")
    tab.type("Engine number", "-77")
    tab.click("Add this car")
    expect tab.is_visible("Enter just the digits, up to nine of them.")
    tab.type("Engine number", "77")
    tab.click("Add this car")
    expect tab.texts(css(".plate dd")) == ["KC 5002", "ME 77", "Unknown"]

    tab.click("Fill in the axle number")
    tab.type("Axle series", "Banjo (BA)")
    tab.type("Axle number", "900")
    tab.click("Save")
    tab.click("Garage")
    expect tab.texts(css(".plate .maker")) == ["1936 Kestrel Saloon"]
    expect tab.texts(css(".plate dd")) == ["KC 5002", "ME 77", "BA 900"]
  })
}

test "leading zeros don't count, in a car's number or in a range" with scenarios, test_tabs {
  play(() => {
    club = new_club()
    tab = joined("bo").open_tab("/cars/new")
    tab.type("Make and model", "Kestrel Saloon")
    tab.type("Engine series", "Kestrel (KE)")
    tab.type("Engine number", "012000")
    tab.click("Add this car")
    expect tab.texts(css(".plate dd")) == ["Unknown", "KE 12000", "Unknown"]

    expert = club.eve.open_tab("/answers")
    expert.click("Write an answer")
    expert.type("Topic", "Ignition")
    fill_in_answer(expert, first: "0012000")
    expert.type("Last number", "012000")
    expert.click("Add to the library")
    expect expert.texts(css("article .holds-for")) == ["Kestrel engine KE 12000 only"]
    tab.reload()
    expect tab.texts(css(".advice strong")) == ["Points gap"]
  })
}

test "an owner renames a car and removes it, and an expert has no such buttons"
    with scenarios, test_tabs {
  play(() => {
    club = new_club()
    expert = club.eve.open_tab("/cars/{club.tourer}")
    expect expert.texts(css(".plate dd")) == ["KC 4321", "KE 12345", "Unknown"]
    expect expert.count(css("main button")) == 0

    tab = club.ann.open_tab("/cars/{club.tourer}")
    tab.click("More for this car")
    tab.click("Edit its details")
    tab.type("What you call it", "Gertie")
    tab.click("Save")
    expect tab.is_visible("“Gertie”")
    tab.click("More for this car")
    tab.click("Remove this car")
    tab.click("Remove")
    expect tab.address() == "/" and tab.count(css(".plate")) == 0
  })
}

test "an expert who steps down loses sight of the numbers, even on a page that's open"
    with scenarios, test_tabs {
  play(() => {
    (club, admin) = (new_club(), signed_in("admin"))
    tab = club.eve.open_tab("/cars/{club.tourer}")
    expect tab.has_text(css("body"), "12345")
    admin.send(Server.people.set_role(id_of(admin, "eve"), :member))
    expect club.eve.send(Server.cars.one(club.tourer)) fails e and e.kind is :not_found
    expect becomes_true(1m, () => not tab.has_text(css("body"), "12345"))
  })
}
