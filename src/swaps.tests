import test_tabs { css }
import server/scenarios
import ./club { Club, new_club, stamp }
import ./main { play }

test "swaps are listed newest first, and undoing one puts the right engine back"
    with scenarios, test_tabs {
  play(() => {
    club = new_club()
    tab = club.ann.open_tab("/cars/{club.tourer}")
    for (number, date) in [("500", "2019-06-01"), ("600", "")] {
      tab.click("Swap the engine")
      tab.type("Engine series", "Merlin (ME)")
      tab.type("Engine number", number)
      tab.type("Date of the swap", date)
      tab.click("Record the swap")
    }

    tab.click("Swap the axle")
    tab.click("Record the swap")
    expect tab.texts(css(".plate dd")) == ["KC 4321", "ME 600", "Unknown"]
    expect tab.texts(css(".earlier"))
      == ["Earlier: ME 500", "Until Jun 1, 2019: KE 12345", "Earlier: one with no known number"]

    tab.click("Undo the engine swap")
    tab.click("Undo it")
    expect tab.texts(css(".plate dd")) == ["KC 4321", "ME 500", "Unknown"]
    expect tab.count(css(".earlier")) == 2
    expect tab.texts(css(".plate dt:has(em) small")) == ["Merlin", "Series unknown"]
  })
}

test "a swap that's dated in the future is explained at its field" with scenarios, test_tabs {
  play(() => {
    club = new_club()
    tab = club.ann.open_tab("/cars/{club.tourer}")
    tab.click("Swap the engine")
    tab.type("Date of the swap", "2027-03-02")
    tab.click("Record the swap")
    expect tab.texts(css(".field-error"))
      == ["That's still to come. Record the swap once it's done."]
  })
}

fn swap_on(club: Club, assembly: Assembly, date: Str) {
  swap = NewSwap { date: time.Date.parse(date) }
  club.ann.send(Server.swaps.record(club.seen_tourer(), assembly, swap))
}

test "a swap can be today's, but can't come before the last one of that assembly" with scenarios {
  play(() => {
    club = new_club()
    swap_on(club, :engine, "2027-03-01")
    swap_on(club, :engine, "2027-03-01")
    swap_on(club, :axle, "1962-01-01")
    expect swap_on(club, :engine, "2027-02-28") fails e and e.message.contains("before a swap")
  })
}

test "a chassis can't be swapped, and only the owner swaps anything" with scenarios {
  play(() => {
    club = new_club()
    expect swap_on(club, :chassis, "") fails e and e.message.contains("add another car")
    expect club.ann.send(Server.swaps.undo(club.seen_tourer(), :axle)) fails e
      and e.message == "No axle swap has been recorded."
    expect club.eve.send(Server.swaps.record(club.seen_tourer(), :engine, NewSwap {})) fails e
      and e.kind is :forbidden
  })
}

test "a screen that's behind can't undo a newer swap, or correct the wrong engine" with scenarios {
  play(() => {
    club = new_club()
    club.swap_engine(stamp(club.series.me, 500))
    behind = club.seen_tourer()
    club.swap_engine(stamp(club.series.me, 600))
    expect club.ann.send(Server.swaps.undo(behind, :engine)) fails e
      and e.code == "changed_elsewhere"
    late = calls.Edit.of(stamp(club.series.me, 500), stamp(club.series.me, 501))
    expect club.ann.send(Server.cars.correct(club.tourer, :engine, late)) fails e
      and e.code == "changed_elsewhere"
  })
}
