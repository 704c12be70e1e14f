import test_tabs { css }
import server/scenarios { wait }
import ./club { fill_in_answer, new_club }
import ./main { play }

test "an expert writes an answer, is told of a backward range, and revises it"
    with scenarios, test_tabs {
  play(() => {
    tab = new_club().eve.open_tab("/answers")
    expect tab.is_visible("No answers have been written yet.")
    tab.click("Write an answer")
    tab.type("Topic", "Brakes")
    fill_in_answer(
      tab,
      summary: "Rod brakes",
      advice: "Slacken the rods first.",
      series: "Kestrel chassis (KC)",
      first: "4000",
    )
    tab.type("Last number", "3999")
    tab.click("Add to the library")
    expect tab.has_text(css("form"), "The range can't end before it starts.")
    tab.type("Last number", "")
    tab.click("Add to the library")
    expect tab.texts(css("article .holds-for")) == ["Kestrel chassis KC 4000 onward"]

    tab.click("Revise")
    tab.type("Last number", "4999")
    tab.click("Save")
    expect tab.texts(css("article .holds-for")) == ["Kestrel chassis KC 4000–4999"]
    expect tab.texts(css(".byline")) == ["By eve, Mar 1, 2027. Revised by eve, Mar 1, 2027."]
  })
}

test "the library is in order of topic and range, and can be searched and filtered"
    with scenarios, test_tabs {
  play(() => {
    club = new_club()
    _ = club.write("Late coil", club.series.ke, 9000, none)
    _ = club.write("Early magneto", club.series.ke, 1, 8999)
    _ = club.write("Rod brakes", club.series.kc, 1, none, topic: :brakes)
    tab = club.ann.open_tab("/answers")
    expect tab.texts(css("tbody a")) == ["Rod brakes", "Early magneto", "Late coil"]
    expect not tab.is_visible("Write an answer")

    tab.visit("/answers?search=about+COIL")
    expect tab.texts(css("tbody a")) == ["Late coil"]
    tab.visit("/answers?filter=topic:ignition&sort=-title")
    expect tab.texts(css("tbody a")) == ["Late coil", "Early magneto"]
    tab.visit("/answers?filter=holds_for:{club.series.kc}")
    expect tab.texts(css("tbody a")) == ["Rod brakes"]
    tab.visit("/answers/new")
    expect tab.is_visible("Only the club's experts can do that.")
  })
}

test "the library shows each answer's part, and can be filtered, searched and sorted by it"
    with scenarios, test_tabs {
  play(() => {
    club = new_club()
    (plugs, coil) = (club.add_part("Plugs"), club.add_part("coil"))
    _ = club.write("A", club.series.ke, 12000, 13000)
    club.revise(club.write("B", club.series.ke, 1, none), it => it.part_id = coil)
    club.revise(club.write("C", club.series.ke, 13000, 15000), it => it.part_id = plugs)
    tab = club.ann.open_tab("/answers")
    expect tab.texts(css("tbody td:nth-child(3)")) == ["coil", "No part", "Plugs"]

    for (option, title) in [("Plugs (Ignition)", "C"), ("No part", "A")] {
      tab.visit("/answers")
      tab.click(css("button:not(th button)", text: "Part"))
      tab.click(css("label", text: option))
      expect tab.texts(css("tbody a")) == [title]
    }

    tab.visit("/answers?search=plugs")
    expect tab.texts(css("tbody a")) == ["C"]
    tab.visit("/answers?search=part")
    expect tab.count(css("tbody a")) == 0
    tab.visit("/answers?sort=part")
    expect tab.texts(css("tbody a")) == ["B", "C", "A"]
  })
}

test "a withdrawn answer leaves the members' library until it's put back"
    with scenarios, test_tabs {
  play(() => {
    club = new_club()
    id = club.write("Late coil", club.series.ke, 9000, none)
    expert = club.eve.open_tab("/answers/{id}")
    expert.click("Withdraw")
    expert.click("Withdraw it")
    expect club.ann.send(Server.library.search(Query {})).total == 0
    expect club.eve.send(Server.library.search(Query {})).total == 1
    expect club.ann.open_tab("/answers/{id}").has_text(css(".alert"), "Don't follow it.")
    expert.click("Put it back")
    expect club.ann.send(Server.library.search(Query {})).total == 1
  })
}

test "an answer is dated by its last revision" with scenarios, test_tabs {
  play(() => {
    club = new_club()
    early = club.write("Early", club.series.ke, 1, 9)
    _ = club.write("Late", club.series.ke, 20, none)
    wait(24h)
    club.revise_range(early, 1, 19)
    tab = club.ann.open_tab("/answers?sort=updated")
    expect tab.texts(css("tbody a")) == ["Late", "Early"]
    expect tab.texts(css("tbody td:last-child")) == ["Mar 1, 2027", "Mar 2, 2027"]
  })
}

test "a search that's longer than anyone would type is refused" with scenarios {
  play(() => {
    ann = new_club().ann
    long = List.filled_by(4_000, i => "topic:{i}").join(",")
    for query in [Query { search: long }, Query { filter: long }, Query { sort: long }] {
      expect ann.send(Server.library.search(query)) fails e and e.message.contains("too long")
    }
  })
}

test "the longest summary can be searched for, with every topic, 400 series and 500 parts ticked"
    with scenarios {
  play(() => {
    club = new_club()
    title = "Zündung ".repeat(15)
    _ = club.write(title, club.series.ke, 1, none)
    topics = Topic.all.map(topic => "topic:{topic.name}")
    others = List.filled_by(399, i => "holds_for:{i.zero_pad(club.series.ke.size)}")
    part_ids = List.filled_by(500, i => "part:{i.zero_pad(club.series.ke.size)}") + ["part:none"]
    filter = (topics + others + part_ids + ["holds_for:{club.series.ke}"]).join(",")
    query = Query { search: title, filter, sort: "-holds_for" }
    expect club.ann.send(Server.library.search(query)).total == 1
  })
}
