import calls { Edit, Seen }
import server/scenarios { TestClient }
import ../share/serials { Number, Stamp }
import ./account { joined, signed_in }
import ./cars
import ./club { Club, new_club, new_tourer, stamp }
import ./main { play }
import ./state { Description }
import ./people
import ./reset

// Ann's car has engine KE 12345, Bo's KE 14600, Cy's KE 11200 and Di's ME 12500, and all are
// listed. `a` is an answer for KE 10000–15999.
type Rally { club: Club, bo: TestClient, cy: TestClient, bos: Text, cys: Text, a: Text }

fn new_rally() -> Rally {
  (club, bo, cy) = (new_club(), joined("bo"), joined("cy"))
  set_listed(club.ann, club.tourer, true)
  (bos, cys) = (add_car(club, bo, 14600), add_car(club, cy, 11200))
  _ = add_with_engine(club, joined("di"), stamp(club.series.me, 12500))
  a = club.write("A", club.series.ke, 10000, 15999)
  Rally { club, bo, cy, bos, cys, a }
}

fn add_car(club: Club, owner: TestClient, number: Number) -> Text {
  add_with_engine(club, owner, stamp(club.series.ke, number))
}

fn add_with_engine(club: Club, owner: TestClient, engine: Stamp) -> Text {
  var car = new_tourer(club.series, none)
  car.description.is_listed = true
  car.stamps.engine = engine
  owner.send(Server.cars.add(car))
}

fn set_listed(owner: TestClient, id: Str, is_listed: Bool) {
  was = owner.send(Server.cars.one(id)).description
  _ = owner.send(Server.cars.describe(id, Edit.of(was, Description { ..was, is_listed })))
}

fn seen_car(owner: TestClient, id: Str) -> Seen<cars.ShownCar> {
  Seen.of(owner.send(Server.cars.one(id)))
}

fn whole_list(reader: TestClient, answer_id: Str) -> FittingCars {
  found = reader.send(Server.fitting_cars.of_answer(answer_id, true)) else panic("it's withdrawn")
  expect found.count == found.rows.size
  found
}

// As in "cy KE 11•••, ann KE 12345".
fn listed_for(reader: TestClient, answer_id: Str) -> Text {
  found = whole_list(reader, answer_id)
  found.rows.map(row => Text("{row.owner} {row.on(found.assembly)}")).join(", ")
}

test "an expert's list goes by the full numbers, and both ends of the range count" with scenarios {
  play(() => {
    Rally { club, a, .. } = new_rally()
    expect listed_for(club.eve, a) == "cy KE 11200, ann KE 12345, bo KE 14600"
    club.revise_range(a, 12345, 14600)
    expect listed_for(club.eve, a) == "ann KE 12345, bo KE 14600"
    club.revise_range(a, 12346, 14599)
    expect listed_for(club.eve, a) == ""
  })
}

test "others only have someone else's car if its whole thousand is in the range" with scenarios {
  play(() => {
    Rally { club, bo, a, .. } = new_rally()
    admin = signed_in("admin")
    club.revise_range(a, 12345, 14600)
    expect listed_for(club.ann, a) == "ann KE 12345"
    expect listed_for(bo, a) == "bo KE 14600"
    expect listed_for(admin, a) == ""
    club.revise_range(a, 12000, 14998)
    expect listed_for(admin, a) == "ann KE 12•••"
    club.revise_range(a, 12001, 14999)
    expect listed_for(admin, a) == "bo KE 14•••"
  })
}

test "the list goes by the assembly that the answer names" with scenarios {
  play(() => {
    Rally { club, bo, .. } = new_rally()
    (chassis, axle) =
      (club.write("Rods", club.series.kc, 4000, 4999), club.write("Shims", club.series.ba, 1, none))
    expect listed_for(bo, chassis) == "ann KC 4•••, cy KC 4•••, di KC 4•••, bo KC 4321"
    expect listed_for(each(copy club.eve, copy bo), axle) == ""
    club.swap(:axle, stamp(club.series.ba, 7001))
    expect listed_for(club.eve, axle) == "ann BA 7001"
    expect listed_for(bo, axle) == "ann BA 7•••"
  })
}

test "a car that isn't listed is only there for its owner and the experts" with scenarios {
  play(() => {
    Rally { club, cy, cys, a, .. } = new_rally()
    set_listed(cy, cys, false)
    expect listed_for(club.eve, a) == "cy KE 11200, ann KE 12345, bo KE 14600"
    expect listed_for(cy, a) == "cy KE 11200, ann KE 12•••, bo KE 14•••"
    expect listed_for(club.ann, a) == "ann KE 12345, bo KE 14•••"
    cy.send(Server.cars.remove(seen_car(cy, cys)))
    expect listed_for(club.eve, a) == "ann KE 12345, bo KE 14600"
  })
}

test "ties go by the owner's name, ignoring case, and then by the car that was added first"
    with scenarios {
  play(() => {
    Rally { club, bos, cys, a, .. } = new_rally()
    second = add_car(club, club.ann, 14600)
    expect whole_list(club.eve, a).rows.map(it => copy it.id) == [cys, club.tourer, second, bos]

    // A capital doesn't put Zed first, and ANN ties with Ann.
    zed = add_car(club, named("Zed", "zed"), 14600)
    namesake = add_car(club, named("ANN", "other"), 14600)
    third = add_car(club, club.ann, 14600)
    expect whole_list(club.eve, a).rows[2..].map(it => copy it.id)
      == [second, namesake, third, bos, zed]
  })
}

fn named(name: Str, login: Str) -> TestClient {
  since = scenarios.checkpoint()
  signed_in("admin").send(Server.people.invite(name, "{login}@example.com", :member))
  code = account.mailed_code(login, since)
  scenarios.anonymous().send(Server.reset.set_password(code, "a-password"))
  signed_in(login)
}

test "masked numbers in one thousand tie, so their order gives no digit away" with scenarios {
  play(() => {
    Rally { club, bo, cy, a, .. } = new_rally()
    club.revise_range(a, 12000, 12999)
    _ = (add_car(club, cy, 12001), add_car(club, bo, 12999))
    expect listed_for(club.eve, a) == "cy KE 12001, ann KE 12345, bo KE 12999"
    expect listed_for(club.ann, a) == "bo KE 12•••, cy KE 12•••, ann KE 12345"
    expect listed_for(signed_in("admin"), a) == "ann KE 12•••, bo KE 12•••, cy KE 12•••"
  })
}
