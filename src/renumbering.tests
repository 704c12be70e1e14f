import test_tabs { css }
import server/scenarios
import ../share/serials { Stamp }
import ./club { new_club, stamp }
import ./main { play }

test "filling in the number that an expert asked for sends the question back to the desk"
    with scenarios, test_tabs {
  play(() => {
    club = new_club()
    _ = club.write("Shims", club.series.ba, 1, 900, topic: :final_drive)
    id = club.ask("Whine", topic: :final_drive)
    club.eve.send(Server.questions.say(id, "What's the axle's number?"))

    club.correct(:axle, Stamp { series_id: club.series.ba, note: "It's under the paint." })
    expect club.status_of(id) is :replied
    club.correct(:axle, stamp(club.series.ba, 77))
    expect club.status_of(id) is :waiting

    tab = club.eve.open_tab("/questions/{id}")
    expect tab.texts(css(".deed")) == ["ann asked", "eve replied", "ann changed the axle's number"]
    expect tab.texts(css(".suggestions h5")) == ["Shims"]
  })
}

test "a swap only sends back the open questions whose answers no longer fit" with scenarios {
  play(() => {
    club = new_club()
    (coil, lamp) =
      (club.write("Coil", club.series.ke, 0, none), club.write("Lamp", club.series.kc, 0, none))
    ids = ["By engine", "By chassis", "Closed"].map(title => club.ask(title))
    club.send(ids[0], coil)
    club.send(ids[1], lamp)
    club.send(ids[2], coil)
    club.close(ids[2])
    club.swap_engine(stamp(club.series.me, 500))
    expect ids.map(id => club.status_of(id)) == [:waiting, :replied, :closed]
  })
}
