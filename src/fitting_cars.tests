import calls { Edit }
import test_tabs { BrowserTab, css }
import server/scenarios { TestClient, checkpoint, wait }
import ../share/serials { Number, Stamp }
import ./account { joined, signed_in }
import ./cars
import ./club { Club, add_car, correcting, new_club, seen_car, set_listed, stamp }
import ./main { play }
import ./parts
import ./people { invited }
import ./state { Description }
import ./swaps { NewSwap }

// Ann's car has engine KE 12345, Bo's KE 14600, Cy's KE 11200 and Di's ME 12500, and all are
// listed. `a` is an answer for KE 10000–15999.
type Rally { club: Club, bo: TestClient, cy: TestClient, bos: Text, cys: Text, a: Text }

fn new_rally() -> Rally {
  (club, bo, cy) = (new_club(), joined("bo"), joined("cy"))
  set_listed(club.ann, club.tourer, true)
  (bos, cys) = (add_kestrel(club, bo, 14600), add_kestrel(club, cy, 11200))
  _ = add_car(joined("di"), club.with_engine(stamp(club.series.me, 12500)))
  a = club.write("A", club.series.ke, 10000, 15999)
  Rally { club, bo, cy, bos, cys, a }
}

fn add_kestrel(club: Club, owner: TestClient, number: Number) -> Text {
  add_car(owner, club.with_engine(stamp(club.series.ke, number)))
}

fn whole_list(reader: TestClient, answer_id: Str) -> FittingCars {
  found = reader.send(Server.fitting_cars.of_answer(answer_id, true)) else panic("it's withdrawn")
  expect found.count == found.rows.size
  found
}

// As in "cy KE 11•••, ann KE 12345".
fn listed_for(reader: TestClient, answer_id: Str) -> Text {
  whole_list(reader, answer_id).rows.map(row => Text("{row.owner} {row.serial}")).join(", ")
}

test "an expert's list goes by the full numbers, and both ends of the range count" with scenarios {
  play(() => {
    Rally { club, a, .. } = new_rally()
    expect listed_for(club.eve, a) == "cy KE 11200, ann KE 12345, bo KE 14600"
    club.revise_range(a, 12345, 14600)
    expect listed_for(club.eve, a) == "ann KE 12345, bo KE 14600"
    club.revise_range(a, 12346, 14599)
    expect listed_for(club.eve, a) == ""
  })
}

test "others only have someone else's car if its whole thousand is in the range" with scenarios {
  play(() => {
    Rally { club, bo, a, .. } = new_rally()
    admin = signed_in("admin")
    club.revise_range(a, 12345, 14600)
    expect listed_for(club.ann, a) == "ann KE 12345"
    expect listed_for(bo, a) == "bo KE 14600"
    expect listed_for(admin, a) == ""
    club.revise_range(a, 12000, 14998)
    expect listed_for(admin, a) == "ann KE 12•••"
    club.revise_range(a, 12001, 14999)
    expect listed_for(admin, a) == "bo KE 14•••"
  })
}

test "the list goes by the assembly that the answer names" with scenarios {
  play(() => {
    Rally { club, bo, .. } = new_rally()
    (chassis, axle) =
      (club.write("Rods", club.series.kc, 4000, 4999), club.write("Shims", club.series.ba, 1, none))
    expect listed_for(bo, chassis) == "ann KC 4•••, cy KC 4•••, di KC 4•••, bo KC 4321"
    expect listed_for(each(copy club.eve, copy bo), axle) == ""
    club.swap(:axle, stamp(club.series.ba, 7001))
    expect listed_for(club.eve, axle) == "ann BA 7001"
    expect listed_for(bo, axle) == "ann BA 7•••"
  })
}

test "a car that isn't listed is only there for its owner and the experts" with scenarios {
  play(() => {
    Rally { club, cy, cys, a, .. } = new_rally()
    set_listed(cy, cys, false)
    expect listed_for(club.eve, a) == "cy KE 11200, ann KE 12345, bo KE 14600"
    expect listed_for(cy, a) == "cy KE 11200, ann KE 12•••, bo KE 14•••"
    expect listed_for(club.ann, a) == "ann KE 12345, bo KE 14•••"
    cy.send(Server.cars.remove(seen_car(cy, cys)))
    expect listed_for(club.eve, a) == "ann KE 12345, bo KE 14600"
  })
}

test "ties go by the owner's name, ignoring case, and then by the car that was added first"
    with scenarios {
  play(() => {
    Rally { club, bos, cys, a, .. } = new_rally()
    second = add_kestrel(club, club.ann, 14600)
    expect whole_list(club.eve, a).rows.map(it => copy it.id) == [cys, club.tourer, second, bos]

    // A capital doesn't put Zed first, and ANN ties with Ann.
    zed = add_kestrel(club, invited("Zed", login: "zed").0, 14600)
    namesake = add_kestrel(club, invited("ANN", login: "other").0, 14600)
    third = add_kestrel(club, club.ann, 14600)
    expect whole_list(club.eve, a).rows[2..].map(it => copy it.id)
      == [second, namesake, third, bos, zed]
  })
}

test "owners and parts have the same alphabetical order, in which an accent changes little"
    with scenarios, test_tabs {
  play(() => {
    club = new_club()
    a = club.write("A", club.series.ke, 10000, 15999)
    for (name, login) in [("Fay", "fay"), ("Émile", "emile"), ("di", "di")] {
      _ = add_kestrel(club, invited(name, login: login).0, 14600)
    }

    for name in ["Plugs", "Éclateur", "distributor"] { _ = club.add_part(name) }
    tab = club.eve.open_tab("/answers/{a}")
    expect tab.texts(css(".fitting-cars small")) == ["ann", "di", "Émile", "Fay"]
    tab.visit("/parts")
    expect tab.texts(css("tbody td:first-child")) == ["distributor", "Éclateur", "Plugs"]
  })
}

test "of two names that only differ in an accent, the plain owner is first, and the older part"
    with scenarios {
  play(() => {
    club = new_club()
    a = club.write("A", club.series.ke, 14000, 15999)
    for (name, login) in [("Émile", "one"), ("Emile", "other")] {
      _ = (add_kestrel(club, invited(name, login: login).0, 14600), club.add_part(name))
    }

    expect listed_for(club.eve, a) == "Emile KE 14600, Émile KE 14600"
    expect club.eve.send(Server.parts.list()).map(it => Text(it.name)) == ["Émile", "Emile"]
  })
}

test "masked numbers in one thousand tie, so their order gives no digit away" with scenarios {
  play(() => {
    Rally { club, bo, cy, a, .. } = new_rally()
    club.revise_range(a, 12000, 12999)
    _ = (add_kestrel(club, cy, 12001), add_kestrel(club, bo, 12999))
    expect listed_for(club.eve, a) == "cy KE 12001, ann KE 12345, bo KE 12999"
    expect listed_for(club.ann, a) == "bo KE 12•••, cy KE 12•••, ann KE 12345"
    expect listed_for(signed_in("admin"), a) == "ann KE 12•••, bo KE 12•••, cy KE 12•••"
  })
}

test "number 0 is listed like any other, and a number in an unknown series is only under Club cars"
    with scenarios, test_tabs {
  play(() => {
    (club, bo) = (new_club(), joined("bo"))
    set_listed(club.ann, club.tourer, true)
    _ = (add_kestrel(club, bo, 0), add_car(bo, club.with_engine(Stamp { number: 12500 })))
    engines = css("tbody td:nth-child(5)")
    expect club.eve.open_tab("/club").texts(engines) == ["KE 12345", "KE 0", "12500"]
    expect club.ann.open_tab("/club").texts(engines) == ["KE 12345", "KE •••", "12•••"]

    any_number = club.write("Any", club.series.ke, 0, none)
    expect listed_for(club.eve, any_number) == "bo KE 0, ann KE 12345"
    expect listed_for(club.ann, any_number) == "bo KE •••, ann KE 12345"
  })
}

// ## The page

const heading = css(".fitting-cars h2")
const links = css(".fitting-cars a")

// As in "3: KE 11200, KE 12345, KE 14600", once the tab has heard of any change.
fn section(tab: BrowserTab) -> Text {
  wait(2s)
  count = tab.texts(heading).join("").replace("Club cars that this fits (", "").replace(")", "")
  "{count}: {tab.texts(css(".fitting-cars .serial")).join(", ")}"
}

test "an expert has each car's full number, and a link to its page" with scenarios, test_tabs {
  play(() => {
    Rally { club, cy, bos, cys, a, .. } = new_rally()
    was = cy.send(Server.cars.one(cys)).description
    bess = Description { model: "Special", nickname: "Bess" }
    _ = cy.send(Server.cars.describe(cys, Edit.of(was, bess)))
    tab = club.eve.open_tab("/answers/{a}")
    expect tab.texts(heading) == ["Club cars that this fits (3)"]
    expect tab.texts(css(".fitting-cars li")) == [
      "Special “Bess” Not listed cy KE 11200",
      "1934 Kestrel Tourer ann KE 12345",
      "1934 Kestrel Tourer bo KE 14600",
    ]
    for i, id in [cys, copy club.tourer, bos] {
      expect tab.attribute(css(".fitting-cars li:nth-child({i + 1}) a"), "href") == "/cars/{id}"
    }
  })
}

test "a member only has those for their own car, and the admin for none" with scenarios, test_tabs {
  play(() => {
    Rally { club, a, .. } = new_rally()
    tab = club.ann.open_tab("/answers/{a}")
    expect section(tab) == "3: KE 11•••, KE 12345, KE 14•••"
    expect tab.texts(css(".fitting-cars small")) == ["cy", "ann", "bo"]
    expect tab.attribute(links, "href") == "/cars/{club.tourer}"
    expect tab.texts(css(".verdicts .badge")) == ["Fits"]

    office = signed_in("admin").open_tab("/answers/{a}")
    expect section(office) == "3: KE 11•••, KE 12•••, KE 14•••"
    expect office.count(links) == 0
  })
}

test "an open page follows a revision, and says when no car is left" with scenarios, test_tabs {
  play(() => {
    Rally { club, a, .. } = new_rally()
    tab = club.eve.open_tab("/answers/{a}")
    club.revise_range(a, 12345, 14600)
    expect section(tab) == "2: KE 12345, KE 14600"
    expect not tab.is_visible("None of the club's cars is known to fit.")
    club.revise_range(a, 12346, 14599)
    expect section(tab) == "0: " and tab.is_visible("None of the club's cars is known to fit.")
    tab.visit("/answers/{club.write("Shims", club.series.ba, 1, none)}")
    expect section(tab) == "0: " and tab.is_visible("None of the club's cars is known to fit.")
  })
}

test "it follows a swap, an undo and a correction, and nobody is mailed" with scenarios, test_tabs {
  play(() => {
    Rally { club, bo, bos, a, .. } = new_rally()
    (eve, ann) = (club.eve.open_tab("/answers/{a}"), club.ann.open_tab("/answers/{a}"))
    (since, ke) = (checkpoint(), club.series.ke)
    without_bo: List<Text> = ["2: KE 11200, KE 12345", "2: KE 11•••, KE 12345"]

    bo.send(Server.swaps.record(seen_car(bo, bos), :engine, NewSwap { fitted: stamp(ke, 20500) }))
    expect [section(eve), section(ann)] == without_bo
    bo.send(Server.swaps.undo(seen_car(bo, bos), :engine))
    expect section(eve) == "3: KE 11200, KE 12345, KE 14600"
    expect section(ann) == "3: KE 11•••, KE 12345, KE 14•••"
    bo.send(Server.swaps.record(seen_car(bo, bos), :engine, NewSwap { fitted: stamp(ke, none) }))
    expect [section(eve), section(ann)] == without_bo
    _ = bo.send(correcting(bo, bos, :engine, stamp(ke, 10000)))
    expect section(eve) == "3: KE 10000, KE 11200, KE 12345"
    expect section(ann) == "3: KE 10•••, KE 11•••, KE 12345"
    expect since.outgoing_calls("MAIL").is_empty()
  })
}

test "filing leaves the section alone, and a withdrawn answer has none" with scenarios, test_tabs {
  play(() => {
    Rally { club, a, .. } = new_rally()
    (eve, ann) = (club.eve.open_tab("/answers/{a}"), club.ann.open_tab("/answers/{a}"))
    three: List<Text> = ["3: KE 11200, KE 12345, KE 14600", "3: KE 11•••, KE 12345, KE 14•••"]
    club.file([a], club.add_part("Coil"))
    expect [section(eve), section(ann)] == three
    club.withdraw(a)
    wait(2s)
    expect eve.count(css(".fitting-cars")) == 0 and ann.count(css(".fitting-cars")) == 0
    club.put_back(a)
    expect [section(eve), section(ann)] == three
  })
}

test "it shows the first 20 until the reader asks for the rest" with scenarios, test_tabs {
  play(() => {
    Rally { club, bo, a, .. } = new_rally()
    for i in 0..17 { _ = add_kestrel(club, bo, 15000 + i) }
    tab = club.eve.open_tab("/answers/{a}")
    expect tab.count(links) == 20 and tab.count(css(".fitting-cars button")) == 0

    _ = (add_kestrel(club, bo, 10001), add_kestrel(club, bo, 10000))
    first = section(tab)
    expect first.starts_with("22: KE 10000, KE 10001, KE 11200") and first.ends_with("KE 15014")
    expect tab.count(links) == 20
    tab.click("Show the other 2")
    expect section(tab) == "{first}, KE 15015, KE 15016"
    expect tab.count(css(".fitting-cars button")) == 0

    // A change doesn't fold it up again.
    _ = add_kestrel(club, bo, 15999)
    expect section(tab).ends_with("KE 15016, KE 15999")
  })
}

// test/largest.py times these replies.
test "the count is of the whole list when 1,000 cars fit" with scenarios, test_tabs {
  set_time_limit(5m)
  play(() => {
    Rally { club, a, .. } = new_rally()
    owners = ["fay", "gus", "hal", "ida", "jo"].map(name => joined(name))
    for i in 0..997 { _ = add_kestrel(club, owners[i % 5], 12000 + i) }
    tab = club.eve.open_tab("/answers/{a}")
    expect tab.texts(heading) == ["Club cars that this fits (1,000)"] and tab.count(links) == 20
    tab.click("Show the other 980")
    expect tab.texts(heading) == ["Club cars that this fits (1,000)"] and tab.count(links) == 1000
  })
}
