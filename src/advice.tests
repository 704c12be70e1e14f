import test_tabs { css }
import server/scenarios
import ./cars
import ./club { Shelf, new_club, new_tourer, stamp }
import ./main { play }

test "a car's page has the answers that fit it, and follows a swap" with scenarios, test_tabs {
  play(() => {
    club = new_club()
    _ = club.write("Rod brakes", club.series.kc, 1, 5000, topic: :brakes)
    _ = club.write("Kestrel coil", club.series.ke, 12000, none)
    _ = club.write("Merlin coil", club.series.me, 1, none)
    _ = club.write("Shims", club.series.ba, 0, none, topic: :final_drive)
    tab = club.ann.open_tab("/cars/{club.tourer}")
    expect tab.texts(css(".advice strong")) == ["Kestrel coil", "Rod brakes"]
    expect tab.has_text(css("main"), "1 more answer might fit, but the axle's")

    club.swap_engine(stamp(club.series.me, 500))
    tab.reload()
    expect tab.texts(css(".advice strong")) == ["Merlin coil", "Rod brakes"]
  })
}

test "a member who is asking is shown what already fits, for that topic" with scenarios, test_tabs {
  play(() => {
    club = new_club()
    _ = club.write("Rod brakes", club.series.kc, 1, 5000, topic: :brakes)
    _ = club.write("Cable brakes", club.series.kc, 5001, none, topic: :brakes)
    _ = club.write("Coil", club.series.ke, 1, none)
    tab = club.ann.open_tab("/questions/new")
    expect tab.count(css(".advice")) == 0
    tab.type("Topic", "Brakes")
    expect tab.texts(css(".advice strong")) == ["Rod brakes"]
  })
}

test "an answer's page says whether it fits each of the reader's own cars"
    with scenarios, test_tabs {
  play(() => {
    club = new_club()
    _ = club.ann.send(Server.cars.add(new_tourer(club.series, none)))
    _ = club.ann.send(Server.cars.add(new_tourer(club.series, 99)))
    coil = club.write("Coil", club.series.ke, 100, none)
    tab = club.ann.open_tab("/answers/{coil}")
    expect tab.texts(css(".verdicts .badge")) == ["Fits", "Can't tell", "Doesn't fit"]
    expect club.eve.send(Server.advice.verdicts(coil)).is_empty()
    club.withdraw(coil)
    expect club.ann.send(Server.advice.verdicts(coil)).is_empty()
  })
}

test "the answers that fit come under topics, and then under parts in alphabetical order"
    with scenarios, test_tabs {
  play(() => {
    club = new_club()
    Shelf { coil, plugs, shoes, b, c, .. } = club.stock_shelf()
    club.file([b], plugs)
    club.file([c], club.add_part("Doesn't fit"))
    club.file([club.write("Linings", club.series.ba, 1, none, topic: :brakes)], shoes)
    _ = club.write("Jets", club.series.ke, 1, none, topic: :fuel)
    for (title, series_id, part_id) in [
      ("Older", club.series.ba, coil),
      ("Newer", club.series.kc, coil),
      ("Rotor", club.series.ke, club.add_part("distributor")),
    ] {
      club.file([club.write(title, series_id, 1, none)], part_id)
    }

    lines = css(".advice h3, .advice h4, .advice strong")
    ignition = "Ignition/Coil/Older/Newer/distributor/Rotor/Plugs/B/No part/A"
    for reader in [copy club.ann, copy club.eve] {
      expect reader.open_tab("/cars/{club.tourer}").texts(lines).join("/")
        == "{ignition}/Fuel system/No part/Jets/Brakes/Shoes/Linings"
    }

    asking = club.ann.open_tab("/questions/new")
    asking.type("Topic", "Ignition")
    expect asking.texts(lines).join("/") == ignition
    expect asking.count(css("summary .badge.warning")) == 5
  })
}

test "an expert's offers come under the same headings" with scenarios, test_tabs {
  play(() => {
    club = new_club()
    Shelf { coil, plugs, b, c, .. } = club.stock_shelf()
    club.file([b], coil)
    club.file([c], plugs)
    tab = club.eve.open_tab("/questions/{club.ask("Misfire")}")
    lines = css(".suggestions h3, .suggestions h4, .suggestions h5")
    expect tab.texts(lines) == ["Ignition", "Coil", "B", "No part", "A"]
    tab.click("Send B")
    expect tab.texts(lines) == ["Ignition", "No part", "A"]
  })
}
