import calls { Edit }
import test_tabs { css }
import server/scenarios { becomes_true }
import ./answers { Writing }
import ./club { Club, new_club }
import ./main { play }
import ./people { invited }

test "only answers that share a topic, a series and a number are flagged"
    with scenarios, test_tabs {
  play(() => {
    club = new_club()
    early = club.write("Early", club.series.ke, 1, 5000)
    _ = club.write("Late", club.series.ke, 5001, none)
    _ = club.write("Changeover", club.series.ke, 5000, 5200)
    _ = club.write("Other series", club.series.me, 1, none)
    _ = club.write("Other topic", club.series.ke, 1, none, topic: :fuel)
    club.withdraw(club.write("Withdrawn", club.series.ke, 1, none))

    tab = club.eve.open_tab("/review")
    expect tab.texts(css(".overlap h3"))
      == ["Ignition: both hold for KE 5000 only", "Ignition: both hold for KE 5001–5200"]
    expect tab.texts(css(".overlap strong")) == ["Early", "Changeover", "Late", "Changeover"]
    tab.visit("/answers")
    expect tab.texts(css("tr:has(.badge.warning) a")) == ["Early", "Changeover", "Late"]
    expect club.ann.open_tab("/answers/{early}").texts(css(".overlaps li"))
      == ["Changeover also holds for KE 5000 only. No expert has compared them yet."]
  })
}

test "a flag goes when both are said to be right, and returns when either is revised"
    with scenarios, test_tabs {
  play(() => {
    club = new_club()
    ids = [
      club.write("Plugs", club.series.ke, 1, 900),
      club.write("Points", club.series.ke, 1, 900),
    ]
    tab = club.eve.open_tab("/review")
    for id in ids {
      tab.click("Plugs and Points are both right")
      expect tab.is_visible("Overlapping answers (0)")
      expect club.ann.open_tab("/answers/{id}").is_visible("eve says that both are right.")
      club.revise_range(id, 1, 901)
      expect becomes_true(15s, () => tab.is_visible("Overlapping answers (1)"))
    }

    club.revise_range(ids[1], 902, none)
    expect becomes_true(15s, () => tab.is_visible("Overlapping answers (0)"))
  })
}

fn seen_pair(club: Club, one: Str, other: Str) -> Seen<Pair> {
  Seen.of(Pair { one: club.seen_answer(one).value, other: club.seen_answer(other).value })
}

test "only an expert settles an overlap, and only as it is now" with scenarios {
  play(() => {
    club = new_club()
    (one, other) = (club.write("A", club.series.ke, 1, 9), club.write("B", club.series.ke, 1, 9))
    behind = seen_pair(club, one, other)
    expect club.ann.send(Server.overlaps.settle(behind)) fails e and e.kind is :forbidden
    club.revise_range(other, 2, 9)
    expect club.eve.send(Server.overlaps.settle(behind)) fails e and e.code == "changed_elsewhere"
    expect club.eve.send(Server.overlaps.settle(seen_pair(club, one, one))) fails e
      and e.message == "Those answers don't overlap."

    club.eve.send(Server.overlaps.settle(seen_pair(club, other, one)))
    expect club.eve.send(Server.overlaps.flagged()).count == 0
  })
}

test "putting an answer back doesn't revive an agreement about its old wording" with scenarios {
  play(() => {
    club = new_club()
    (one, other) = (club.write("A", club.series.ke, 1, 9), club.write("B", club.series.ke, 1, 9))
    club.eve.send(Server.overlaps.settle(seen_pair(club, one, other)))
    saved = club.eve.send(Server.answers.one(one)).writing
    reworded = Edit.of(saved, Writing { ..saved, body: "Not B." })
    _ = invited("fay", :expert).0.send(Server.answers.revise(one, reworded))
    revised = club.eve.send(Server.answers.one(one))

    club.withdraw(one)
    expect club.eve.send(Server.overlaps.flagged()).count == 0
    club.eve.send(Server.answers.set_withdrawn(club.seen_answer(one), false))
    expect club.eve.send(Server.overlaps.flagged()).count == 1
    expect club.eve.send(Server.answers.one(one)) == revised and revised.revised?.name == "fay"
  })
}

test "every flagged pair is counted, though only the first are sent" with scenarios {
  play(() => {
    club = new_club()
    for number in 1..=7 { _ = club.write("Answer {number}", club.series.ke, 1, none) }
    found = club.eve.send(Server.overlaps.flagged())
    expect found.count == 21 and found.first.size == 20
  })
}

test "the chart and the warning follow the range that an expert is typing"
    with scenarios, test_tabs {
  play(() => {
    club = new_club()
    _ = club.write("Late", club.series.ke, 9000, none)
    early = club.write("Early", club.series.ke, 1, 4999)
    _ = club.write("Other topic", club.series.ke, 1, none, topic: :fuel)
    tab = club.eve.open_tab("/answers/{early}/revise")
    expect tab.texts(css(".heading")) == ["1 to 4999", "5000 to 8999", "9000 onward"]
    expect tab.count(css(".crowded")) == 0 and tab.count(css(".alert")) == 0

    tab.type("Last number", "9100")
    expect tab.texts(css(".heading")) == ["1 to 8999", "9000 to 9100", "9101 onward"]
    expect tab.texts(css(".heading.crowded")) == ["9000 to 9100"]
    expect tab.texts(css(".bar .name")) == ["This answer (KE 1–9100)", "Late (KE 9000 onward)"]
    for (bar, covered) in [(".own", [1, 1, 0]), (":not(.own)", [0, 1, 1])] {
      expect [2, 3, 4].map(n => tab.count(css(".bar{bar} .covered:nth-child({n})"))) == covered
    }

    expect tab.has_text(css(".alert"), "This overlaps “Late”.")
  })
}
