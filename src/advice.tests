import test_tabs { css }
import server/scenarios
import ./cars
import ./club { new_club, new_tourer, stamp }
import ./main { play }

test "a car's page has the answers that fit it, and follows a swap" with scenarios, test_tabs {
  play(() => {
    club = new_club()
    _ = club.write("Rod brakes", club.series.kc, 1, 5000, topic: :brakes)
    _ = club.write("Kestrel coil", club.series.ke, 12000, none)
    _ = club.write("Merlin coil", club.series.me, 1, none)
    _ = club.write("Shims", club.series.ba, 0, none, topic: :final_drive)
    tab = club.ann.open_tab("/cars/{club.tourer}")
    expect tab.texts(css(".advice strong")) == ["Kestrel coil", "Rod brakes"]
    expect tab.has_text(css("main"), "1 more answer might fit, but the axle's")

    club.swap_engine(stamp(club.series.me, 500))
    tab.reload()
    expect tab.texts(css(".advice strong")) == ["Merlin coil", "Rod brakes"]
  })
}

test "a member who is asking is shown what already fits, for that topic" with scenarios, test_tabs {
  play(() => {
    club = new_club()
    _ = club.write("Rod brakes", club.series.kc, 1, 5000, topic: :brakes)
    _ = club.write("Cable brakes", club.series.kc, 5001, none, topic: :brakes)
    _ = club.write("Coil", club.series.ke, 1, none)
    tab = club.ann.open_tab("/questions/new")
    expect tab.count(css(".advice")) == 0
    tab.type("Topic", "Brakes")
    expect tab.texts(css(".advice strong")) == ["Rod brakes"]
  })
}

test "an answer's page says whether it fits each of the reader's own cars"
    with scenarios, test_tabs {
  play(() => {
    club = new_club()
    _ = club.ann.send(Server.cars.add(new_tourer(club.series, none)))
    _ = club.ann.send(Server.cars.add(new_tourer(club.series, 99)))
    coil = club.write("Coil", club.series.ke, 100, none)
    tab = club.ann.open_tab("/answers/{coil}")
    expect tab.texts(css(".verdicts .badge")) == ["Fits", "Can't tell", "Doesn't fit"]
    expect club.eve.send(Server.advice.verdicts(coil)).is_empty()
    club.withdraw(coil)
    expect club.ann.send(Server.advice.verdicts(coil)).is_empty()
  })
}
