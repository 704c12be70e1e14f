import json
import tasks
import test_tabs { css }
import server/scenarios
import ./account { signed_in }
import ./club { Club, new_club }
import ./main { play }
import ./people { invited }

pub fn seen_part(club: Club, id: Str) -> Seen<ListedPart> {
  Seen.of(club.ann.send(Server.parts.list()).first_where(it => it.id == id) else panic("no part"))
}

test "an expert adds, renames and removes parts, and a member can only read them"
    with scenarios, test_tabs {
  play(() => {
    club = new_club()
    tab = club.eve.open_tab("/answers")
    tab.click("Parts")
    expect tab.is_visible("The experts haven't added a part yet.")
    for (topic, name) in [
      ("Brakes", "Drums"),
      ("Ignition", "Plugz"),
      ("Ignition", "Magneto"),
      ("Ignition", "coil"),
    ] {
      tab.click("Add a part")
      tab.type(css("dialog select"), topic)
      tab.type("Name", name)
      tab.click("Add")
    }

    tab.click("Rename Plugz (Ignition)")
    tab.type("Name", "COIL")
    tab.click("Save")
    expect tab.has_text(css("dialog"), "already has a part with that name")
    tab.type("Name", "Plugs")
    tab.click("Save")
    tab.click("Remove Magneto (Ignition)")
    tab.click("Remove it")

    member = club.ann.open_tab("/parts")
    expect member.texts(css("tbody td"))
      == ["coil", "Ignition", "Plugs", "Ignition", "Drums", "Brakes"]
    expect not member.is_visible("Add a part")
  })
}

test "a topic can't have two parts of one name, or one whose name is blank or too long"
    with scenarios {
  play(() => {
    club = new_club()
    coil = club.add_part("Coil")
    expect club.add_part(each("coil", " COIL ")) fails e and e.message.contains("already")
    _ = club.add_part("Coil", topic: :electrics)
    expect club.eve.send(Server.parts.rename(coil, Edit.of("Coil", "COIL"))) == "COIL"
    for (name, status) in [("", 400), (" ", 400), ("é".repeat(61), 400), ("é".repeat(60), 200)] {
      body = `{"new":{"topic":"ignition","name":` + json.encode(name) + "}}"
      expect club.eve.post("/_calls/parts/add", body).status() == status
    }
  })
}

test "of two experts who add one part at once, one is refused" with scenarios {
  play(() => {
    club = new_club()
    experts = [copy club.eve, invited("eli", :expert).0]
    coil = NewPart { topic: :ignition, name: "Coil" }
    statuses = tasks.map_index(2, i => experts[i].post_call(Server.parts.add(coil)).status())
    expect statuses.sorted() == [200, 400] and club.ann.send(Server.parts.list()).size == 1
  })
}

test "neither a member nor the admin can add, rename or remove a part" with scenarios {
  play(() => {
    club = new_club()
    coil = club.add_part("Coil")
    for outsider in [copy club.ann, signed_in("admin")] {
      expect outsider.send(Server.parts.add(NewPart { topic: :brakes, name: "Shoes" })) fails e
        and e.kind is :forbidden
      expect outsider.send(Server.parts.rename(coil, Edit.of("Coil", "Plugs"))) fails e
        and e.kind is :forbidden
      expect outsider.send(Server.parts.remove(seen_part(club, coil))) fails e
        and e.kind is :forbidden
    }
  })
}
