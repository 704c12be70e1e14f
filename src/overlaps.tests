import test_tabs { css }
import server/scenarios { becomes_true }
import ./answers
import ./cars
import ./desk
import ./club { Club, Shelf, fill_in_answer, new_club }
import ./main { play }
import ./people { invited }

test "only answers that share a topic, a series and a number are flagged"
    with scenarios, test_tabs {
  play(() => {
    club = new_club()
    early = club.write("Early", club.series.ke, 1, 5000)
    _ = club.write("Late", club.series.ke, 5001, none)
    _ = club.write("Changeover", club.series.ke, 5000, 5200)
    _ = club.write("Other series", club.series.me, 1, none)
    _ = club.write("Other topic", club.series.ke, 1, none, topic: :fuel)
    club.withdraw(club.write("Withdrawn", club.series.ke, 1, none))

    tab = club.eve.open_tab("/review")
    expect tab.texts(css(".overlap h3"))
      == ["Ignition: both hold for KE 5000 only", "Ignition: both hold for KE 5001–5200"]
    expect tab.texts(css(".overlap strong")) == ["Early", "Changeover", "Late", "Changeover"]
    tab.visit("/answers")
    expect tab.texts(css("tr:has(.badge.warning) a")) == ["Early", "Changeover", "Late"]
    expect club.ann.open_tab("/answers/{early}").texts(css(".overlaps li"))
      == ["Changeover also holds for KE 5000 only. No expert has compared them yet."]
  })
}

test "a flag goes when both are said to be right, and returns when either is revised"
    with scenarios, test_tabs {
  play(() => {
    club = new_club()
    ids = [
      club.write("Plugs", club.series.ke, 1, 900),
      club.write("Points", club.series.ke, 1, 900),
    ]
    tab = club.eve.open_tab("/review")
    for id in ids {
      tab.click("Plugs and Points are both right")
      expect tab.is_visible("Overlapping answers (0)")
      expect club.ann.open_tab("/answers/{id}").is_visible("eve says that both are right.")
      club.revise_range(id, 1, 901)
      expect becomes_true(15s, () => tab.is_visible("Overlapping answers (1)"))
    }

    club.revise_range(ids[1], 902, none)
    expect becomes_true(15s, () => tab.is_visible("Overlapping answers (0)"))
  })
}

fn seen_pair(club: Club, one: Str, other: Str) -> Seen<Pair> {
  Seen.of(Pair { one: club.seen_answer(one).value, other: club.seen_answer(other).value })
}

test "only an expert settles an overlap, and only as it is now" with scenarios {
  play(() => {
    club = new_club()
    (one, other) = (club.write("A", club.series.ke, 1, 9), club.write("B", club.series.ke, 1, 9))
    behind = seen_pair(club, one, other)
    expect club.ann.send(Server.overlaps.settle(behind)) fails e and e.kind is :forbidden
    club.revise_range(other, 2, 9)
    expect club.eve.send(Server.overlaps.settle(behind)) fails e and e.code == "changed_elsewhere"
    expect club.eve.send(Server.overlaps.settle(seen_pair(club, one, one))) fails e
      and e.message == "Those answers don't overlap."

    club.eve.send(Server.overlaps.settle(seen_pair(club, other, one)))
    expect club.eve.send(Server.overlaps.flagged()).count == 0
  })
}

test "putting an answer back doesn't revive an agreement about its old wording" with scenarios {
  play(() => {
    club = new_club()
    (one, other) = (club.write("A", club.series.ke, 1, 9), club.write("B", club.series.ke, 1, 9))
    club.eve.send(Server.overlaps.settle(seen_pair(club, one, other)))
    club.revise(one, it => it.body = "Not B.", by: invited("fay", :expert).0)
    revised = club.eve.send(Server.answers.one(one))

    club.withdraw(one)
    expect club.eve.send(Server.overlaps.flagged()).count == 0
    club.put_back(one)
    expect club.eve.send(Server.overlaps.flagged()).count == 1
    expect club.eve.send(Server.answers.one(one)) == revised and revised.revised?.name == "fay"
  })
}

test "every flagged pair is counted, though only the first are sent" with scenarios {
  play(() => {
    club = new_club()
    for number in 1..=7 { _ = club.write("Answer {number}", club.series.ke, 1, none) }
    found = club.eve.send(Server.overlaps.flagged())
    expect found.count == 21 and found.first.size == 20
  })
}

test "the chart and the warning follow the range that an expert is typing"
    with scenarios, test_tabs {
  play(() => {
    club = new_club()
    _ = club.write("Late", club.series.ke, 9000, none)
    early = club.write("Early", club.series.ke, 1, 4999)
    _ = club.write("Other topic", club.series.ke, 1, none, topic: :fuel)
    tab = club.eve.open_tab("/answers/{early}/revise")
    expect tab.texts(css(".heading")) == ["1 to 4999", "5000 to 8999", "9000 onward"]
    expect tab.count(css(".crowded")) == 0 and tab.count(css(".alert")) == 0

    tab.type("Last number", "9100")
    expect tab.texts(css(".heading")) == ["1 to 8999", "9000 to 9100", "9101 onward"]
    expect tab.texts(css(".heading.crowded")) == ["9000 to 9100"]
    expect tab.texts(css(".bar .name")) == ["This answer (KE 1–9100)", "Late (KE 9000 onward)"]
    for (bar, covered) in [(".own", [1, 1, 0]), (":not(.own)", [0, 1, 1])] {
      expect [2, 3, 4].map(n => tab.count(css(".bar{bar} .covered:nth-child({n})"))) == covered
    }

    expect tab.has_text(css(".alert"), "This overlaps “Late”.")
  })
}

// The flagged pairs by their titles, as in "A+B". Review's count and its badge have to agree.
fn pairs(club: Club) -> List<Text> {
  found = club.eve.send(Server.overlaps.flagged())
  expect found.count == found.first.size
    and club.eve.send(Server.desk.to_do()).reviews == found.count
  found.first
    .map(it => [copy it.one.writing.title, copy it.other.writing.title].sorted().join("+"))
    .sorted()
}

test "answers about different parts aren't flagged or charted together" with scenarios, test_tabs {
  play(() => {
    club = new_club()
    Shelf { coil, plugs, a, b, c, .. } = club.stock_shelf()
    expect pairs(club) == ["A+B", "A+C", "B+C"]
    club.file([a, c], coil)
    expect pairs(club) == ["A+B", "A+C", "B+C"]
    member = club.ann.open_tab("/answers/{a}")
    expect member.texts(css(".bar a")) == ["B", "C"]

    club.file([b], plugs)
    expert = club.eve.open_tab("/review")
    expect expert.texts(css(".overlap h3")) == ["Ignition: both hold for KE 13000 only"]
    expect expert.texts(css(".overlap strong")) == ["A", "C"]
    expect expert.texts(css(".overlap .part")) == ["Part: Coil", "Part: Coil"]
    member.reload()
    expect member.texts(css(".bar a")) == ["C"] and member.texts(css(".overlaps a")) == ["C"]
    member.visit("/answers")
    expect member.texts(css("tr:has(.badge.warning) a")) == ["A", "C"]
    member.visit("/cars/{club.tourer}")
    expect member.texts(css(".advice h4, .advice strong")) == ["Coil", "A", "Plugs", "B"]
    expect member.texts(css("summary:has(.badge.warning) strong")) == ["A"]

    club.revise_range(c, 13001, 15000)
    member.reload()
    expect pairs(club).is_empty() and member.count(css(".advice .badge.warning")) == 0
  })
}

test "answers about one part are flagged if they go by different assemblies"
    with scenarios, test_tabs {
  play(() => {
    club = new_club()
    Shelf { shoes, a, b, .. } = club.stock_shelf()
    for id in [a, b] { club.withdraw(id) }
    small = club.write("7 inch shoes", club.series.kc, 1, 5000, topic: :brakes)
    large = club.write("9 inch shoes", club.series.ba, 1, none, topic: :brakes)
    expect pairs(club).is_empty()
    club.file([small], shoes)
    expect pairs(club).is_empty()

    club.file([large], shoes)
    expert = club.eve.open_tab("/review")
    expect expert.texts(css(".overlap h3"))
      == ["Brakes: one car could have both chassis KC 1–5000 and axle BA 1 onward"]
    member = club.ann.open_tab("/cars/{club.tourer}")
    expect member.texts(css("summary:has(.badge.warning) strong"))
      == ["7 inch shoes", "9 inch shoes"]
    member.visit("/answers/{small}")
    expect member.has_text(
      css(".overlaps li"),
      "holds for axle BA 1 onward, and this answer for chassis KC 1–5000.",
    )

    club.ann.send(Server.cars.remove(club.seen_tourer()))
    expect pairs(club) == ["7 inch shoes+9 inch shoes"]
    expert.click("7 inch shoes and 9 inch shoes are both right")
    expect pairs(club).is_empty()
    club.revise(large, it => it.body = "Nine inches.")
    expect pairs(club) == ["7 inch shoes+9 inch shoes"]
  })
}

test "the form warns of just the answers that its own would overlap" with scenarios, test_tabs {
  play(() => {
    club = new_club()
    Shelf { coil, plugs, a, b, c, .. } = club.stock_shelf()
    club.file([a], coil)
    club.file([b, c], plugs)
    club.file([club.write("D", club.series.me, 1, none)], coil)
    expect pairs(club) == ["B+C"]

    tab = club.eve.open_tab("/answers/new")
    tab.type("Topic", "Ignition")
    fill_in_answer(tab, summary: "E", advice: "Mount it low.", series: "Kestrel chassis (KC)")
    tab.type("Last number", "10")
    expect tab.count(css(".alert")) == 0
    tab.type("Part", "Coil")
    expect tab.texts(css(".alert"))
      == ["This overlaps “A” and “D”. You can still save it, and it will be flagged for review."]
    tab.click("Add to the library")
    expect pairs(club) == ["A+E", "B+C", "D+E"]
    tab.click("Withdraw")
    tab.click("Withdraw it")
    expect pairs(club) == ["B+C"]
  })
}

test "the word that both are right stands through any filing, and ends with a revision"
    with scenarios {
  play(() => {
    club = new_club()
    Shelf { coil, plugs, a, b, .. } = club.stock_shelf()
    club.eve.send(Server.overlaps.settle(seen_pair(club, a, b)))
    for (id, part_id) in [(a, coil), (b, plugs), (b, coil)] {
      club.file([id], part_id)
      expect not pairs(club).has("A+B")
    }

    club.revise(b, it => it.body = "Not A.")
    expect pairs(club).has("A+B")
    club.file([b], plugs)
    expect not pairs(club).has("A+B")
    club.file([b], none)
    expect pairs(club).has("A+B")
  })
}
