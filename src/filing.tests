import calls { Edit }
import sim
import tasks
import test_tabs { css }
import server/scenarios { checkpoint, wait }
import ./account { joined, signed_in }
import ./club { Shelf, new_club }
import ./main { play }
import ./parts { ListedPart }
import ./people { invited }
import ./reviews

test "an expert ticks answers, even withdrawn ones or in separate searches, and files them together"
    with scenarios, test_tabs {
  play(() => {
    club = new_club()
    Shelf { a, b, c, .. } = club.stock_shelf()
    club.withdraw(c)
    expect club.ann.open_tab("/answers").count(css("tbody input")) == 0
    tab = club.eve.open_tab("/answers")
    tab.click("Tick A")
    tab.type(css("input[type=search]"), "about c")
    wait(2s)
    expect tab.texts(css("tbody a")) == ["C"]
    tab.click("Tick C")
    tab.click("File 2 answers")
    tab.click("File")
    expect tab.is_visible("File under") and not tab.is_visible("Filed 2 answers.")
    tab.type("File under", "Coil (Ignition)")
    tab.click("File")
    expect tab.is_visible("Filed 2 answers.") and not tab.is_checked("Tick C")
    expect [a, b, c].map(id => club.part_of(id) else "") == ["Coil", "", "Coil"]

    tab.visit("/answers")
    tab.click("Tick this page")
    tab.click("Tick C")
    tab.click("File 2 answers")
    tab.type("File under", "No part")
    tab.click("File")
    expect [a, b, c].map(id => club.part_of(id) else "") == ["", "", "Coil"]
  })
}

test "nothing is filed if a ticked answer has been filed since, even if that took it off the screen"
    with scenarios, test_tabs {
  play(() => {
    club = new_club()
    Shelf { plugs, b, c, .. } = club.stock_shelf()
    tab = club.eve.open_tab(each("/answers", "/answers?filter=part:none"))
    tab.click("Tick B")
    tab.click("Tick C")
    invited("eli", :expert).0.send(Server.filing.file(club.ticks([c]), plugs))
    wait(30s)
    tab.click("Tick this page")
    tab.click("File 3 answers")
    tab.type("File under", "Coil (Ignition)")
    tab.click("File")
    expect tab.has_text(css("dialog"), "“C” has been filed differently since you ticked it")
    expect club.part_of(b) is none and club.part_of(c) == "Plugs"

    tab.click("Untick C")
    tab.click("File")
    expect club.part_of(b) == "Coil" and club.part_of(c) == "Plugs"
  })
}

test "nothing is filed if a ticked answer has been revised, or is on another topic" with scenarios {
  play(() => {
    club = new_club()
    Shelf { coil, shoes, b, c, .. } = club.stock_shelf()
    behind = club.ticks([b, c])
    club.revise_range(c, 13001, 15000)
    expect club.eve.send(Server.filing.file(behind, coil)) fails e
      and e.message.contains("“C” has been revised")

    linings = club.write("Linings", club.series.kc, 1, none, topic: :brakes)
    expect club.file([b, linings], coil) fails e and e.message.contains("“Linings” is on Brakes")
    expect club.file([b], "gone") fails e and e.message.contains("has been removed")
    expect [b, c, linings].all(id => club.part_of(id) is none)

    // Answers on any topics can lose their parts together, and a withdrawal doesn't spoil a tick.
    club.file([b], coil)
    club.file([linings], shoes)
    ticks = club.ticks([b, linings])
    club.withdraw(b)
    club.eve.send(Server.filing.file(ticks, none))
    expect club.part_of(b) is none and club.part_of(linings) is none
    expect club.seen_answer(b).value.is_withdrawn
  })
}

test "100 answers can be filed together, and no more" with scenarios {
  play(() => {
    club = new_club()
    coil = club.add_part("Coil")
    ids = List.filled_by(101, i => club.write("Answer {i}", club.series.ke, i, i))
    var ticks = ids.map(id => Tick { id, revision: 1, part_id: none })
    expect club.eve.send(Server.filing.file(Seen.of(ticks), coil)) fails e
      and e.message.contains("Up to 100")
    expect club.part_of(ids[0]) is none
    ticks.truncate(100)
    club.eve.send(Server.filing.file(Seen.of(ticks), coil))
    expect ids.count(id => club.part_of(id) == "Coil") == 100
  })
}

test "neither a member nor the admin can file an answer" with scenarios {
  play(() => {
    club = new_club()
    Shelf { coil, a, .. } = club.stock_shelf()
    for outsider in [copy club.ann, signed_in("admin")] {
      expect outsider.send(Server.filing.file(club.ticks([a]), coil)) fails e
        and e.kind is :forbidden
    }
  })
}

test "filing and renaming leave the members alone, and a change of text and part is one revision"
    with scenarios, test_tabs {
  play(() => {
    club = new_club()
    Shelf { coil, plugs, a, .. } = club.stock_shelf()
    bo = joined("bo")
    (anns, bos) = (club.ask("Misfire"), club.ask_as(bo, "No spark"))
    club.send(anns, a)
    club.send(bos, a)
    club.report(anns, a)
    wait(1m)
    _ = club.ask_as(joined("cy"), "Later")
    (anns_tab, bos_tab) = (club.ann.open_tab("/questions/{anns}"), bo.open_tab("/questions/{bos}"))
    (was, waiting) = (club.ann.send(Server.answers.one(a)), club.waiting())
    reports =
      club.eve.send(Server.reviews.unreviewed(1)).cards.map(it => (copy it.id, copy it.reports))

    since = checkpoint()
    club.file([a], coil)
    form = club.eve.open_tab("/answers/{a}/revise")
    form.type("Part", "Plugs")
    form.click("Save")
    _ = club.eve.send(Server.parts.rename(plugs, Edit.of("Plugs", "Sparking plugs")))
    wait(1m)
    expect since.outgoing_calls("MAIL *").is_empty()
    expect anns_tab.texts(css(".answer .badge"))
      == ["Part: Sparking plugs", "Reported as not fitting"]
    expect bos_tab.texts(css(".answer .badge")) == ["Part: Sparking plugs", "Fits this car"]
    now = club.ann.send(Server.answers.one(a))
    expect now.version == was.version and now.written == was.written and now.revised is none
    expect club.waiting() == waiting and waiting[0].id == anns
    expect club.eve.send(Server.reviews.unreviewed(1)).cards
        .map(it => (copy it.id, copy it.reports))
      == reports
    bos_tab.click("A solved it")
    expect bos_tab.is_visible("Solved the problem")

    club.revise(a, it => {
      it.part_id = coil
      it.body = "Use a ballast."
    })

    wait(1m)
    expect club.seen_answer(a).value.revision == 2 and club.part_of(a) == "Coil"
    for name in ["ann", "bo"] {
      expect since.outgoing_calls("MAIL {name}@example.com").size == 1
    }

    expect anns_tab.texts(css(".answer .badge"))
      == ["Part: Coil", "Fits this car", "Revised since it was sent"]
  })
}

test "of two experts who file one answer at once, one files nothing" (_order: sim.Seed)
    with scenarios {
  play(() => {
    club = new_club()
    Shelf { coil, plugs, a, b, c, .. } = club.stock_shelf()
    requests = [
      club.eve.new_call(Server.filing.file(club.ticks([a, b]), coil)),
      invited("eli", :expert).0.new_call(Server.filing.file(club.ticks([c, b]), plugs)),
    ]

    statuses = tasks.map_index(2, i => requests[i].send().status())
    expect statuses.sorted() == [200, 400]
    expect [a, b, c].map(id => club.part_of(id) else "")
      == if statuses[0] == 200 { ["Coil", "Coil", ""] } else { ["", "Plugs", "Plugs"] }
  })
}

test "a part is either removed or filed under, if two experts try both at once" with scenarios {
  play(() => {
    club = new_club()
    Shelf { coil, a, .. } = club.stock_shelf()
    seen = Seen.of(ListedPart { id: coil, topic: :ignition, name: "Coil" })
    requests = [
      club.eve.new_call(Server.filing.file(club.ticks([a]), coil)),
      invited("eli", :expert).0.new_call(Server.parts.remove(seen)),
    ]

    late = each(0, 1)
    statuses = tasks.map_index(2, i => {
      if i == late { wait(1ms) }
      requests[i].send().status()
    })

    expect statuses.sorted() == [200, 400]
    is_listed = club.ann.send(Server.parts.list()).any(it => it.id == coil)
    expect is_listed == (statuses[0] == 200) and is_listed == (club.part_of(a) == "Coil")
  })
}
