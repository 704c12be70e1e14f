import json
import tasks
import test_tabs { css }
import server/scenarios { wait }
import ./account { signed_in }
import ./answers
import ./club { Club, fill_in_answer, new_club }
import ./main { play }
import ./people { invited }

fn seen_part(club: Club, id: Str) -> Seen<ListedPart> {
  Seen.of(club.ann.send(Server.parts.list()).first_where(it => it.id == id) else panic("no part"))
}

test "an expert adds, renames and removes parts, and a member can only read them"
    with scenarios, test_tabs {
  play(() => {
    club = new_club()
    tab = club.eve.open_tab("/answers")
    tab.click("Parts")
    expect tab.is_visible("The experts haven't added a part yet.")
    for (topic, name) in [
      ("Brakes", "Drums"),
      ("Ignition", "Plugz"),
      ("Ignition", "Magneto"),
      ("Ignition", "coil"),
    ] {
      tab.click("Add a part")
      tab.type(css("dialog select"), topic)
      tab.type("Name", name)
      tab.click("Add")
    }

    tab.click("Rename Plugz (Ignition)")
    tab.type("Name", "COIL")
    tab.click("Save")
    expect tab.has_text(css("dialog"), "already has a part with that name")
    tab.type("Name", "Plugs")
    tab.click("Save")
    tab.click("Remove Magneto (Ignition)")
    tab.click("Remove it")

    member = club.ann.open_tab("/parts")
    expect member.texts(css("tbody td"))
      == ["coil", "Ignition", "Plugs", "Ignition", "Drums", "Brakes"]
    expect not member.is_visible("Add a part")
  })
}

test "a topic can't have two parts of one name, or one whose name is blank or too long"
    with scenarios {
  play(() => {
    club = new_club()
    coil = club.add_part("Coil")
    expect club.add_part(each("coil", " COIL ")) fails e and e.message.contains("already")
    _ = club.add_part("Coil", topic: :electrics)
    expect club.eve.send(Server.parts.rename(coil, Edit.of("Coil", "COIL"))) == "COIL"
    for (name, status) in [("", 400), (" ", 400), ("é".repeat(61), 400), ("é".repeat(60), 200)] {
      body = `{"new":{"topic":"ignition","name":` + json.encode(name) + "}}"
      expect club.eve.post("/_calls/parts/add", body).status() == status
    }
  })
}

test "a part can't be named like the heading for answers that have none" with scenarios {
  play(() => {
    club = new_club()
    coil = club.add_part("Coil")
    for name in ["No part", "no PART", " No part "] {
      expect club.add_part(name) fails e and e.field == "name" and e.message.contains("“No part”")
      expect club.eve.send(Server.parts.rename(coil, Edit.of("Coil", name))) fails e
        and e.message.contains("“No part”")
    }

    _ = club.add_part("No parts available")
    names = club.ann.send(Server.parts.list()).map(it => Text(it.name))
    expect names == ["Coil", "No parts available"]
  })
}

test "of two experts who add one part at once, one is refused" with scenarios {
  play(() => {
    club = new_club()
    experts = [copy club.eve, invited("eli", :expert).0]
    coil = NewPart { topic: :ignition, name: "Coil" }
    statuses = tasks.map_index(2, i => experts[i].post_call(Server.parts.add(coil)).status())
    expect statuses.sorted() == [200, 400] and club.ann.send(Server.parts.list()).size == 1
  })
}

test "neither a member nor the admin can add, rename or remove a part" with scenarios {
  play(() => {
    club = new_club()
    coil = club.add_part("Coil")
    for outsider in [copy club.ann, signed_in("admin")] {
      expect outsider.send(Server.parts.add(NewPart { topic: :brakes, name: "Shoes" })) fails e
        and e.kind is :forbidden
      expect outsider.send(Server.parts.rename(coil, Edit.of("Coil", "Plugs"))) fails e
        and e.kind is :forbidden
      expect outsider.send(Server.parts.remove(seen_part(club, coil))) fails e
        and e.kind is :forbidden
    }
  })
}

test "a part can't be removed while an answer names it, even a withdrawn one" with scenarios {
  play(() => {
    club = new_club()
    (coil, a) = (club.add_part("Coil"), club.write("A", club.series.ke, 12000, 13000))
    club.revise(a, it => it.part_id = coil)
    club.withdraw(a)
    expect club.eve.send(Server.parts.remove(seen_part(club, coil))) fails e
      and e.message.contains("even a withdrawn one")
    club.revise(a, it => it.part_id = none)
    club.eve.send(Server.parts.remove(seen_part(club, coil)))
    expect club.ann.send(Server.parts.list()).is_empty()
  })
}

test "a new answer under a part that has been removed is refused, and its text is kept"
    with scenarios, test_tabs {
  play(() => {
    club = new_club()
    coil = club.add_part("Coil")
    tab = invited("eli", :expert).0.open_tab("/answers/new")
    tab.type("Topic", "Ignition")
    tab.type("Part", "Coil")
    fill_in_answer(tab, summary: "Six volts", advice: "Use a ballast.")
    club.eve.send(Server.parts.remove(seen_part(club, coil)))

    // His screen may or may not have heard of that.
    wait(each(0s, 30s))
    tab.click("Add to the library")
    expect tab.texts(css(".form-error")) == ["That part has been removed. Choose another."]
    expect tab.value("Advice") == "Use a ballast."
    tab.type("Part", "No part")
    tab.click("Add to the library")
    expect tab.texts(css(".prose")) == ["Use a ballast."] and tab.count(css(".part")) == 0
  })
}

test "an answer to a question can name a part of its topic, which is shown with its advice"
    with scenarios, test_tabs {
  play(() => {
    club = new_club()
    _ = (club.add_part("Plugs"), club.add_part("Coil"), club.add_part("Shoes", topic: :brakes))
    id = club.ask("Misfire")
    tab = club.eve.open_tab("/questions/{id}/answer")
    expect tab.texts(css(".part-choice option")) == ["No part", "Coil", "Plugs"]
    tab.type("Part", "Coil")
    fill_in_answer(tab, summary: "Six volts", advice: "Use a ballast.")
    tab.click("Send the answer")

    member = club.ann.open_tab("/questions/{id}")
    expect member.texts(css(".answer .part")) == ["Part: Coil"]
    member.click("Six volts")
    expect member.texts(css(".answer .part")) == ["Part: Coil"]
    club.report(id, member.address().strip_prefix("/answers/") else panic("it's the answer's page"))
    tab.visit("/review")
    expect tab.texts(css(".report-card .part")) == ["Part: Coil"]
  })
}

test "moving an answer to another topic in its form clears its part" with scenarios, test_tabs {
  play(() => {
    club = new_club()
    (coil, a) = (club.add_part("Coil"), club.write("A", club.series.ke, 12000, 13000))
    _ = club.add_part("Shoes", topic: :brakes)
    club.revise(a, it => it.part_id = coil)
    expect club.revise(a, it => it.topic = :brakes) fails e
      and e.message.contains("can't be filed under Coil")

    tab = club.eve.open_tab("/answers/{a}/revise")
    tab.type("Topic", "Brakes")
    expect tab.texts(css(".part-choice option")) == ["No part", "Shoes"]
    tab.click("Save")
    expect tab.texts(css(".eyebrow")) == ["Brakes"] and club.part_of(a) is none
  })
}

test "a revision form that was open during a filing saves its text, and keeps that part"
    with scenarios, test_tabs {
  play(() => {
    club = new_club()
    (coil, a) = (club.add_part("Coil"), club.write("A", club.series.ke, 12000, 13000))
    tab = invited("eli", :expert).0.open_tab("/answers/{a}/revise")
    club.revise(a, it => it.part_id = coil)
    has_heard = each(true, false)
    if has_heard { wait(30s) }
    tab.type("Advice", "Use a ballast.")
    tab.click("Save")
    if not has_heard {
      expect tab.has_text(css("form"), "This changed to “Coil” while you were editing.")
      tab.click("Save")
    }

    expect tab.texts(css(".prose")) == ["Use a ballast."] and club.part_of(a) == "Coil"
  })
}

test "such a form can't move the answer to another topic under that part"
    with scenarios, test_tabs {
  play(() => {
    club = new_club()
    (coil, a) = (club.add_part("Coil"), club.write("A", club.series.ke, 12000, 13000))
    tab = invited("eli", :expert).0.open_tab("/answers/{a}/revise")
    club.revise(a, it => it.part_id = coil)
    tab.type("Topic", "Brakes")
    tab.click("Save")
    tab.click("Save")
    expect tab.has_text(css(".form-error"), "“A” is on Brakes, so it can't be filed under Coil")
    expect club.ann.send(Server.answers.one(a)).writing.topic is :ignition
    tab.type("Part", "No part")
    tab.click("Save")
    expect tab.texts(css(".eyebrow")) == ["Brakes"] and club.part_of(a) is none
  })
}
