import calls { Edit }
import test_tabs { BrowserTab, css }
import server/scenarios { TestClient, wait }
import ../share/serials { Stamps }
import ./account { joined, signed_in }
import ./cars { NewCar }
import ./club { new_club, new_tourer, stamp }
import ./main { play }
import ./state { Description }

test "others see a car only once it's listed, and then without its last digits"
    with scenarios, test_tabs {
  play(() => {
    club = new_club()
    _ = club.ann.send(Server.cars.add(new_tourer(club.series, 999)))
    var listed = new_tourer(club.series, 999)
    listed.description = Description { model: "Special", year: 1950, is_listed: true }
    _ = club.ann.send(Server.cars.add(listed))

    owner = club.ann.open_tab("/cars/{club.tourer}")
    owner.click("More for this car")
    owner.click("Edit its details")
    owner.click(css("input[type=checkbox]"))
    owner.click("Save")

    for outsider in [joined("bo"), signed_in("admin")] {
      tab = outsider.open_tab("/club")
      expect tab.texts(css("tbody td")) == [
        "Kestrel Tourer", "1934", "ann", "KC 4•••", "KE 12•••", "Unknown",
        "Special", "1950", "ann", "KC 4•••", "KE •••", "Unknown",
      ]
      expect tab.count(css("tbody a")) == 0
    }

    for insider in [copy club.ann, copy club.eve] {
      tab = insider.open_tab("/club")
      expect tab.texts(css("tbody td:nth-child(5)")) == ["KE 12345", "KE 999", "KE 999"]
      expect tab.texts(css("tbody td:nth-child(4)")) == ["KC 4321", "KC 4321", "KC 4321"]
      expect tab.texts(css("tbody td:nth-child(6)")) == ["Unknown", "Unknown", "Unknown"]
      expect tab.texts(css("tbody .badge")) == ["Not listed"]
    }
  })
}

fn list_car(owner: TestClient, stamps: Stamps) -> Text {
  description = Description { model: "Tourer", is_listed: true }
  owner.send(Server.cars.add(NewCar { description, stamps }))
}

fn column_of(tab: BrowserTab, assembly: Assembly) -> List<Text> {
  tab.texts(css("tbody td:nth-child({Int(assembly) + 4})"))
}

fn sorted_by(reader: TestClient, assembly: Assembly) -> BrowserTab {
  tab = reader.open_tab("/club")
  tab.click(assembly.label)
  tab
}

test "a member's own numbers are sorted in among the masked ones" with scenarios, test_tabs {
  play(() => {
    (club, bo) = (new_club(), joined("bo"))
    ke = club.series.ke
    ids = [4321, 11200, 14600, 500, 12900].map(it => list_car(bo, Stamps { engine: stamp(ke, it) }))
    _ = list_car(bo, Stamps { engine: stamp(club.series.me, 7) })
    _ = list_car(bo, Stamps {})
    _ = list_car(club.ann, Stamps { engine: stamp(ke, 2000) })

    anns = "KE •••, KE 2000, KE 4•••, KE 11•••, KE 12•••, KE 12345, KE 14•••, ME •••, Unknown"
    expect column_of(sorted_by(club.ann, :engine), :engine).join(", ") == anns
    _ = bo.send(Server.cars.correct(ids[4], :engine, Edit.of(stamp(ke, 12900), stamp(ke, 12001))))
    expect column_of(sorted_by(club.ann, :engine), :engine).join(", ") == anns
    expect column_of(sorted_by(club.eve, :engine), :engine).join(", ")
      == "KE 500, KE 2000, KE 4321, KE 11200, KE 12001, KE 12345, KE 14600, ME 7, Unknown"
  })
}

test "a search finds numbers as they're shown, and not by what they're sorted by"
    with scenarios, test_tabs {
  play(() => {
    club = new_club()
    (kc, ke, ba) = (club.series.kc, club.series.ke, club.series.ba)
    stamps = Stamps { chassis: stamp(kc, 7001), engine: stamp(ke, 12900), axle: stamp(ba, 88001) }
    _ = list_car(joined("bo"), stamps)
    tab = club.ann.open_tab("/club")
    for (words, owners) in [
      ("12345", "ann"), ("4321", "ann"), ("KE 12", "ann bo"), ("BA 88", "bo"), ("000", ""),
    ] {
      tab.type(css("input[type=search]"), words)
      wait(1s)
      expect tab.texts(css("tbody td:nth-child(3)")).sorted().join(" ") == owners
    }
  })
}
