import calls { Edit, Seen }
import time
import server/access_test { Customer }
import server/scenarios { TestClient, anonymous }
import ../share/serials { Assembly, Stamp, Stamps }
import ./account { joined, signed_in }
import ./answers { Version }
import ./cars { NewCar }
import ./club { stamp, writing }
import ./feedback
import ./filing { Tick }
import ./main { play }
import ./overlaps { Pair }
import ./parts { ListedPart, NewPart }
import ./people { invited }
import ./questions { NewQuestion, Progress }
import ./replies
import ./series { Naming }
import ./state { Description }
import ./swaps { NewSwap }
import ./threads

// This finds each export by itself, and fails if a member can see or change what's another's, or
// use what's only for experts or admins. What's meant for every member is listed here.
//
// It notes that desk/to_do and reviews/record_of show nothing with a name in it, since they only
// send counts. privacy.stet proves both. Listing them as `:untested` would quiet the notes, but
// would also stop this test from noticing a count that includes someone else's rows.
test "each route keeps users apart" with scenarios {
  set_time_limit(5m)
  access_test.run(play, set_up_users, [
    :shared("/_calls/account/join"),
    :shared("/_calls/reset/*"),
    :shared("/_calls/series/list"),
    :shared("/_calls/parts/list"),
    :shared("/_calls/answers/one"),
    :shared("/_calls/library/*"),
    :shared("/_calls/overlaps/of_answer"),
    :shared("/_calls/register/list"),
    :shared_input("/_calls/*", "answer_id"),
    :shared_input("/_calls/*", "series_id"),
  ])
}

const for_members = """
  /_calls/*
  except /_calls/account/join /_calls/account/sign_in /_calls/reset/* /_calls/session /_calls/sign_out
  """

const for_admins = "/_calls/people/*"

const for_experts = """
  /_calls/series/* /_calls/answers/* /_calls/overlaps/* /_calls/offers/* /_calls/reviews/*
  /_calls/parts/* /_calls/filing/* /_calls/replies/* /_calls/desk/queue
  /_calls/questions/move /_calls/questions/refile
  except /_calls/series/list /_calls/answers/one /_calls/overlaps/of_answer /_calls/reviews/record_of
  /_calls/parts/list
  """

// This is called for each of two users, on one server. If the test can't make an export work, it
// prints a line to add here.
fn set_up_users(name: Str) -> Customer {
  (user, signed_out, admin) = (joined(name), joined("old-{name}"), signed_in("admin"))
  expect signed_out.post("/_calls/sign_out", "").status() == 204
  ((expert, _), (leaver, leaver_id)) =
    (invited("expert-{name}", :expert), invited("left-{name}", :expert))

  stamps = Stamps {
    chassis: stamp(add_series(expert, name, :chassis), 100),
    engine: stamp(add_series(expert, name, :engine), 100),
    axle: stamp(add_series(expert, name, :axle), 100),
  }

  series_id = stamps.engine.series_id else panic("it was just given one")
  car_id = record_a_car(user, name, stamps)
  pair = write_two_answers(expert, series_id)
  ticks: List<Tick> = [Tick { id: pair.one.id, revision: 1, part_id: none }]
  expert.send(Server.filing.file(Seen.of(ticks), add_part(expert, name)))
  question_id = ask_and_reopen(user, name, car_id)
  expert.send(Server.replies.send(question_id, Seen.of(pair.one)))
  expert.send(Server.replies.write_unsent(question_id, writing("Magneto", series_id, 1, 50)))
  user.send(Server.feedback.solved(seen_question(user, question_id), Seen.of(pair.one)))
  user.send(Server.feedback.report(question_id, Seen.of(pair.one), "Too long for {name}"))

  // This comes after the user's last words, so that the test can send it again.
  shown = Seen.of(expert.send(Server.threads.one(question_id)).remark_ids)
  expert.send(Server.replies.write_and_send(question_id, shown, writing("Coil", series_id, 1, 500)))

  // so that they have a reply to read
  expert.send(Server.questions.say(question_id, "Sorry, {name}"))
  Customer {
    people: [user],
    staff: [copy expert, copy admin],
    staff_only: [for_admins, for_experts],
    refused: [
      (signed_out, for_members),
      (anonymous(), for_members),
      (expert, for_admins),
      (copy admin, for_experts),
    ],
    leavers: [(leaver, admin.new_call(Server.people.set_disabled(leaver_id, true)))],
  }
}

// A series is shared, so its name mustn't have the user's in it, which would count as a leak.
fn add_series(expert: TestClient, name: Str, assembly: Assembly) -> Text {
  naming = Naming { name: "Type {name.size}", prefix: "" }
  id = expert.send(Server.series.add(assembly, naming))
  _ = expert.send(Server.series.rename(id, Edit.of(naming, Naming { ..naming, prefix: "T" })))
  id
}

// So is a part.
fn add_part(expert: TestClient, name: Str) -> Text {
  spare = NewPart { topic: :ignition, name: "Spare" }
  spare_id = expert.send(Server.parts.add(spare))
  expert.send(Server.parts.remove(Seen.of(ListedPart {
    id: spare_id,
    topic: :ignition,
    name: "Spare",
  })))

  id = expert.send(Server.parts.add(spare))
  _ = expert.send(Server.parts.rename(id, Edit.of(spare.name, "Part {name.size}")))
  id
}

// Sends the calls that the test couldn't make up, and returns the car's id.
fn record_a_car(owner: TestClient, name: Str, stamps: Stamps) -> Text {
  description = Description { model: "Tourer of {name}", year: 1934 }
  id = owner.send(Server.cars.add(NewCar { description, stamps }))
  _ = owner.send(Server.cars.describe(id, Edit.of(description, description)))
  for assembly in Assembly.all {
    corrected = Stamp { ..stamps.on(assembly), number: 101, note: "Read by {name}" }
    _ = owner.send(Server.cars.correct(id, assembly, Edit.of(stamps.on(assembly), corrected)))
  }

  for assembly in [Assembly.engine, :axle] {
    fitted = Stamp { ..stamps.on(assembly), number: 102 }
    swap = NewSwap { fitted, date: time.Date.parse("2020-01-01") }
    owner.send(Server.swaps.record(Seen.of(owner.send(Server.cars.one(id))), assembly, swap))
    owner.send(Server.swaps.undo(Seen.of(owner.send(Server.cars.one(id))), assembly))
  }

  id
}

fn write_two_answers(expert: TestClient, series_id: Str) -> Pair {
  pair = Pair { one: write(expert, "Plugs", series_id), other: write(expert, "Points", series_id) }
  expert.send(Server.overlaps.settle(Seen.of(pair)))
  pair
}

fn write(expert: TestClient, title: Str, series_id: Str) -> Version {
  id = expert.send(Server.answers.write(writing(title, series_id, 1, 500)))
  expert.send(Server.answers.one(id)).version
}

fn ask_and_reopen(owner: TestClient, name: Str, car_id: Str) -> Text {
  asked = NewQuestion { car_id, topic: :ignition, title: "Help {name}", details: "Yours, {name}" }
  id = owner.send(Server.questions.ask(asked))
  owner.send(Server.questions.close(seen_question(owner, id)))
  owner.send(Server.questions.reopen(seen_question(owner, id)))
  id
}

fn seen_question(owner: TestClient, id: Str) -> Seen<Progress> {
  Seen.of(owner.send(Server.threads.one(id)).progress)
}
