import test_tabs { css }
import server/scenarios
import ./account { joined, signed_in }
import ./answers
import ./club { new_club, set_listed }
import ./main { play }
import ./notices { mail_after }
import ./people { invited }

test "an expert adds and renames a series, and a member can only read them"
    with scenarios, test_tabs {
  play(() => {
    expect signed_in("admin").open_tab("/").is_visible("invite an expert")
    tab = invited("eve", :expert).0.open_tab("/")
    tab.click("list the number series")
    for (assembly, name, prefix) in [("Axle", "Banjo", ""), ("Engine", "Kestral", "KE")] {
      tab.click("Add a series")
      tab.type("Assembly", assembly)
      tab.type("Name", name)
      tab.type("Prefix", prefix)
      tab.click("Add")
    }

    tab.click("Rename Kestral engine")
    tab.type("Name", "Kestrel")
    tab.click("Save")

    member = joined("ann").open_tab("/series")
    expect member.texts(css("tbody td")) == ["Kestrel", "Engine", "KE", "Banjo", "Axle", "None"]
    expect not member.is_visible("Add a series")
  })
}

test "a series isn't added until its assembly is chosen, since that can't be changed"
    with scenarios, test_tabs {
  play(() => {
    eve = invited("eve", :expert).0
    tab = eve.open_tab("/series")
    tab.click("Add a series")
    tab.type("Name", "Kestrel")
    tab.click("Add")
    expect tab.count(css(".field-error")) == 1 and eve.send(Server.series.list()).is_empty()
  })
}

test "an assembly can't have two series of one name, however it's typed" with scenarios {
  play(() => {
    eve = invited("eve", :expert).0
    _ = eve.send(Server.series.add(:engine, Naming { name: "Kestrel", prefix: "KE" }))
    again = Naming { name: " KESTREL ", prefix: "" }
    expect eve.send(Server.series.add(:engine, again)) fails e and e.message.contains("already")
    _ = eve.send(Server.series.add(:axle, again))

    merlin = Naming { name: "Merlin", prefix: "" }
    id = eve.send(Server.series.add(:engine, merlin))
    expect eve.send(Server.series.rename(id, Edit.of(merlin, again))) fails e
      and e.message.contains("already")
  })
}

test "a new prefix is shown with every number, and revises nothing" with scenarios, test_tabs {
  play(() => {
    (club, bo) = (new_club(), joined("bo"))
    set_listed(club.ann, club.tourer, true)
    (id, a) = (club.ask("Misfire"), club.write("A", club.series.ke, 10000, 15999))
    _ = mail_after(() => club.send(id, a))
    club.report(id, a)

    naming = Naming { name: "Kestrel", prefix: "KE" }
    renaming =
      Server.series.rename(club.series.ke, Edit.of(naming, Naming { ..naming, prefix: "KX" }))
    expect mail_after(() => _ = club.eve.send(renaming)) == ""

    engines = css("tbody td:nth-child(5)")
    expect club.ann.open_tab("/club").texts(engines) == ["KX 12345"]
    tab = bo.open_tab("/club")
    expect tab.texts(engines) == ["KX 12•••"]
    tab.visit("/answers/{a}")
    expect tab.texts(css(".fitting-cars .serial")) == ["KX 12•••"]
    expect tab.texts(css("article .holds-for")) == ["Kestrel engine KX 10000–15999"]
    expect club.eve.open_tab("/review").texts(css(".report-card .serial"))
      == ["KX 10000–15999", "KX 12345"]

    answer = club.ann.send(Server.answers.one(a))
    expect answer.version.revision == 1 and answer.revised is none
    expect club.ann.open_tab("/cars/{club.tourer}").is_visible("Reported as not fitting")
    expect club.report(id, a) fails e and e.message.contains("already reported")
  })
}
