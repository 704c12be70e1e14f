import test_tabs { BrowserTab, css }
import server/scenarios { TestClient, wait }
import ../share/serials { Assembly, Number, Stamps }
import ./account { joined, signed_in }
import ./cars
import ./club { add_car, correcting, new_club, new_tourer, stamp }
import ./main { play }
import ./series { Naming }
import ./state { Description }

test "others see a car only once it's listed, and then without its last digits"
    with scenarios, test_tabs {
  play(() => {
    club = new_club()
    _ = club.ann.send(Server.cars.add(new_tourer(club.series, 999)))
    var listed = new_tourer(club.series, 999)
    listed.description = Description { model: "Special", year: 1950, is_listed: true }
    _ = club.ann.send(Server.cars.add(listed))

    owner = club.ann.open_tab("/cars/{club.tourer}")
    owner.click("More for this car")
    owner.click("Edit its details")
    owner.click(css("input[type=checkbox]"))
    owner.click("Save")

    for outsider in [joined("bo"), signed_in("admin")] {
      tab = outsider.open_tab("/club")
      expect tab.texts(css("tbody td")) == [
        "Kestrel Tourer", "1934", "ann", "KC 4•••", "KE 12•••", "Unknown",
        "Special", "1950", "ann", "KC 4•••", "KE •••", "Unknown",
      ]
      expect tab.count(css("tbody a")) == 0
    }

    for insider in [copy club.ann, copy club.eve] {
      tab = insider.open_tab("/club")
      expect tab.texts(css("tbody td:nth-child(5)")) == ["KE 12345", "KE 999", "KE 999"]
      expect tab.texts(css("tbody td:nth-child(4)")) == ["KC 4321", "KC 4321", "KC 4321"]
      expect tab.texts(css("tbody td:nth-child(6)")) == ["Unknown", "Unknown", "Unknown"]
      expect tab.texts(css("tbody .badge")) == ["Not listed"]
    }
  })
}

fn column_of(tab: BrowserTab, assembly: Assembly) -> List<Text> {
  tab.texts(css("tbody td:nth-child({Int(assembly) + 4})"))
}

fn sorted_by(reader: TestClient, assembly: Assembly) -> BrowserTab {
  tab = reader.open_tab("/club")
  tab.click(assembly.label)
  tab
}

test "a member's own numbers are sorted in among the masked ones" with scenarios, test_tabs {
  play(() => {
    (club, bo) = (new_club(), joined("bo"))
    ke = club.series.ke
    ids = [4321, 11200, 14600, 500, 12900].map(it => add_car(bo, Stamps { engine: stamp(ke, it) }))
    _ = add_car(bo, Stamps { engine: stamp(club.series.me, 7) })
    _ = add_car(bo, Stamps {})
    _ = add_car(club.ann, Stamps { engine: stamp(ke, 2000) })

    anns = "KE •••, KE 2000, KE 4•••, KE 11•••, KE 12•••, KE 12345, KE 14•••, ME •••, Unknown"
    expect column_of(sorted_by(club.ann, :engine), :engine).join(", ") == anns
    _ = bo.send(correcting(bo, ids[4], :engine, stamp(ke, 12001)))
    expect column_of(sorted_by(club.ann, :engine), :engine).join(", ") == anns
    expect column_of(sorted_by(club.eve, :engine), :engine).join(", ")
      == "KE 500, KE 2000, KE 4321, KE 11200, KE 12001, KE 12345, KE 14600, ME 7, Unknown"
  })
}

test "a search finds numbers as they're shown, and not by what they're sorted by"
    with scenarios, test_tabs {
  play(() => {
    club = new_club()
    (kc, ke, ba) = (club.series.kc, club.series.ke, club.series.ba)
    stamps = Stamps { chassis: stamp(kc, 7001), engine: stamp(ke, 12900), axle: stamp(ba, 88001) }
    _ = add_car(joined("bo"), stamps, model: "Tourer")
    tab = club.ann.open_tab("/club")
    for (words, owners) in [
      ("12345", "ann"), ("4321", "ann"), ("KE 12", "ann bo"), ("BA 88", "bo"), ("000", ""),
      ("bo", "bo"), ("Kestrel", "ann"),
    ] {
      tab.type(css("input[type=search]"), words)
      wait(1s)
      expect tab.texts(css("tbody td:nth-child(3)")).sorted().join(" ") == owners
    }
  })
}

// These are in order. Two series share a prefix, and some prefixes look like part of a number.
table Series | prefix: Str | place: Int {
  unknown    | ""          | 0
  plain      | ""          | 0
  digit      | "2"         | 1
  short      | "K"         | 2
  spaced     | "K 1"       | 3
  early      | "KE"        | 4
  late       | "KE"        | 4
}

table Digits | number: Number? {
  unknown    | none
  zero       | 0
  small      | 13
  round      | 2000
  middle     | 2500
  top        | 2999
  large      | 12345
  largest    | 999_999_999
}

data Entry { is_own: Bool, series: Series, digits: Digits }
type Entries = List<Entry> where it.size <= 8

// What Ann reads, and where it belongs. Returns none if the number is unknown.
fn Entry.expected(self) -> ((Int, Int, Bool), Text)? {
  number = try @digits.number
  (lowest, digits) = if @is_own {
    (number, Text("{number}"))
  } else {
    (number - number % 1000, Text("{if number < 1000 { "" } else { "{number / 1000}" }}•••"))
  }

  ((@series.place, lowest, @is_own), "{@series.prefix} {digits}".trim())
}

test "each column sorts by prefix and then number, either way, with unknown numbers last" (
  assembly: Assembly,
  drawn: Entries,
) with scenarios, test_tabs {
  set_time_limit(5m)
  play(() => {
    (club, bo) = (new_club(), joined("bo"))
    club.ann.send(Server.cars.remove(club.seen_tourer()))
    ids = Series.all.map(it => {
      club.eve.send(Server.series.add(assembly, Naming { name: it.name, prefix: it.prefix }))
    })

    entries = drawn + [Entry { is_own: true, series: :early, digits: :middle }]
    for entry in entries {
      var stamps = Stamps {}
      series_id = if entry.series is :unknown { none } else { some(copy ids[Int(entry.series)]) }
      stamps.set(assembly, Stamp { series_id, number: entry.digits.number })
      _ = add_car(if entry.is_own { club.ann } else { bo }, stamps)
    }

    known = entries.filter_map(it => it.expected()).sorted().map(it => copy it.1)
    unknown = List.filled(entries.count(it => it.digits is :unknown), Text("Unknown"))
    tab = sorted_by(club.ann, assembly)
    expect column_of(tab, assembly) == known + unknown
    tab.click(assembly.label)
    expect column_of(tab, assembly) == known.reversed() + unknown
  })
}
