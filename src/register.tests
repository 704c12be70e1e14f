import test_tabs { css }
import server/scenarios
import ./account { joined, signed_in }
import ./cars
import ./club { new_club, new_tourer }
import ./main { play }
import ./state { Description }

test "others see a car only once it's listed, and then without its last digits"
    with scenarios, test_tabs {
  play(() => {
    club = new_club()
    _ = club.ann.send(Server.cars.add(new_tourer(club.series, 999)))
    var listed = new_tourer(club.series, 999)
    listed.description = Description { model: "Special", year: 1950, is_listed: true }
    _ = club.ann.send(Server.cars.add(listed))

    owner = club.ann.open_tab("/cars/{club.tourer}")
    owner.click("More for this car")
    owner.click("Edit its details")
    owner.click(css("input[type=checkbox]"))
    owner.click("Save")

    for outsider in [joined("bo"), signed_in("admin")] {
      tab = outsider.open_tab("/club")
      expect tab.texts(css("tbody td")) == [
        "Kestrel Tourer", "1934", "ann", "KC 4•••", "KE 12•••", "Unknown",
        "Special", "1950", "ann", "KC 4•••", "KE •••", "Unknown",
      ]
      expect tab.count(css("tbody a")) == 0
    }

    for insider in [copy club.ann, copy club.eve] {
      tab = insider.open_tab("/club")
      expect tab.texts(css("tbody td:nth-child(5)")) == ["KE 12345", "KE 999", "KE 999"]
      expect tab.texts(css("tbody td:nth-child(4)")) == ["KC 4321", "KC 4321", "KC 4321"]
      expect tab.texts(css("tbody td:nth-child(6)")) == ["Unknown", "Unknown", "Unknown"]
      expect tab.texts(css("tbody .badge")) == ["Not listed"]
    }
  })
}
