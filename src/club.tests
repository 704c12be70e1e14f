// The small club that the scenes start from.
import calls { Edit, ExportCall, Seen }
import test_tabs { BrowserTab }
import extra/data_table
import server/scenarios { TestClient }
import ../share/serials { Assembly, Number, Range, Stamp, Stamps }
import ../share/topics { Topic }
import ./account { joined }
import ./answers { Version, Writing }
import ./cars { NewCar, ShownCar }
import ./desk
import ./feedback
import ./filing { Tick }
import ./library
import ./parts { NewPart }
import ./people { invited }
import ./questions { NewQuestion, Progress }
import ./replies
import ./series { Naming }
import ./state { Description, SeriesName, Status }
import ./swaps { NewSwap }
import ./threads { Summary }

// The ids of the series, by their prefixes.
pub data SeriesIds { kc: Text, ke: Text, me: Text, ba: Text }

// Eve is an expert. Ann's tourer has chassis KC 4321 and engine KE 12345, and its axle is a BA
// whose number is unknown.
pub type Club { pub eve: TestClient, pub ann: TestClient, pub series: SeriesIds, pub tourer: Text }

pub fn new_club() -> Club {
  (eve, ann) = (invited("eve", :expert).0, joined("ann"))
  ids = SeriesIds {
    kc: add_series(eve, :chassis, "Kestrel", "KC"),
    ke: add_series(eve, :engine, "Kestrel", "KE"),
    me: add_series(eve, :engine, "Merlin", "ME"),
    ba: add_series(eve, :axle, "Banjo", "BA"),
  }

  tourer = ann.send(Server.cars.add(new_tourer(ids, 12345)))
  Club { eve, ann, series: ids, tourer }
}

fn add_series(expert: TestClient, assembly: Assembly, name: SeriesName, prefix: Str) -> Text {
  expert.send(Server.series.add(assembly, Naming { name, prefix }))
}

// Has Eve add a part, and returns its id.
pub fn Club.add_part(self, name: Str, topic: Topic = :ignition) -> Text {
  @eve.send(Server.parts.add(NewPart { topic, name }))
}

pub fn new_tourer(ids: SeriesIds, engine_number: Number?) -> NewCar {
  NewCar {
    description: Description { model: "Kestrel Tourer", year: 1934 },
    stamps: Stamps {
      chassis: stamp(ids.kc, 4321),
      engine: stamp(ids.ke, engine_number),
      axle: stamp(ids.ba, none),
    },
  }
}

pub fn stamp(series_id: Str, number: Number?) -> Stamp { Stamp { series_id, number } }

// The numbers of a car like Ann's tourer, with another engine.
pub fn Club.with_engine(self, engine: Stamp) -> Stamps {
  Stamps { ..new_tourer(@series, none).stamps, engine }
}

// Returns the car's id.
pub fn add_car(
  owner: TestClient,
  stamps: Stamps,
  model: Str = "Kestrel Tourer",
  is_listed: Bool = true,
) -> Text {
  description = Description { model, year: 1934, is_listed }
  owner.send(Server.cars.add(NewCar { description, stamps }))
}

pub fn seen_car(owner: TestClient, id: Str) -> Seen<ShownCar> {
  Seen.of(owner.send(Server.cars.one(id)))
}

pub fn Club.seen_tourer(self) -> Seen<ShownCar> { seen_car(@ann, @tourer) }

pub fn set_listed(owner: TestClient, id: Str, is_listed: Bool) {
  was = seen_car(owner, id).value.description
  _ = owner.send(Server.cars.describe(id, Edit.of(was, Description { ..was, is_listed })))
}

// An owner's call to correct a number, from a screen that's drawn now.
pub fn correcting(owner: TestClient, id: Str, assembly: Assembly, now: Stamp) -> ExportCall<Stamp> {
  was = seen_car(owner, id).value.markings[Int(assembly)].stamp
  Server.cars.correct(id, assembly, Edit.of(was, now))
}

pub fn Club.correct(self, assembly: Assembly, now: Stamp) {
  _ = @ann.send(correcting(@ann, @tourer, assembly, now))
}

pub fn Club.swap(self, assembly: Assembly, fitted: Stamp) {
  @ann.send(Server.swaps.record(@seen_tourer(), assembly, NewSwap { fitted }))
}

pub fn Club.swap_engine(self, fitted: Stamp) { @swap(:engine, fitted) }

pub fn writing(
  title: Str,
  series_id: Str,
  first: Number,
  last: Number?,
  topic: Topic = :ignition,
) -> Writing {
  Writing { topic, title, body: "All about {title}.", series_id, range: Range { first, last } }
}

// Has Eve add an answer to the library, and returns its id.
pub fn Club.write(
  self,
  title: Str,
  series_id: Str,
  first: Number,
  last: Number?,
  topic: Topic = :ignition,
) -> Text {
  @eve.send(Server.answers.write(writing(title, series_id, first, last, topic: topic)))
}

// The ids of Ignition's Coil and Plugs, Brakes' Shoes, and three ignition answers with no part.
pub data Shelf { coil: Text, plugs: Text, shoes: Text, a: Text, b: Text, c: Text }

// Ann's axle becomes BA 700. A and B fit her engine, and each answer shares a number with both
// others.
pub fn Club.stock_shelf(self) -> Shelf {
  @swap(:axle, stamp(@series.ba, 700))
  (plugs, coil) = (@add_part("Plugs"), @add_part("Coil"))
  Shelf {
    coil,
    plugs,
    shoes: @add_part("Shoes", topic: :brakes),
    a: @write("A", @series.ke, 12000, 13000),
    b: @write("B", @series.ke, 1, none),
    c: @write("C", @series.ke, 13000, 15000),
  }
}

pub fn Club.library_size(self) -> Int {
  @eve.send(Server.library.search(data_table.Query {})).total
}

pub fn Club.seen_answer(self, id: Str) -> Seen<Version> {
  Seen.of(@eve.send(Server.answers.one(id)).version)
}

pub fn Club.revise_range(self, id: Str, first: Number, last: Number?) {
  @revise(id, it => it.range = Range { first, last })
}

// Has Eve, or the expert that it's `by`, change an answer as the revision form would.
pub fn Club.revise(self, id: Str, make_edit: fn(edit Writing), by: TestClient? = none) {
  expert = by else @eve
  was = expert.send(Server.answers.one(id)).writing
  var now = copy was
  make_edit(edit now)
  saved = expert.send(Server.answers.revise(id, Edit.of(was, now)))
  expect saved == now
}

// Types in the fields that every answer needs, apart from its topic.
pub fn fill_in_answer(
  tab: BrowserTab,
  summary: Str = "Points gap",
  advice: Str = "Set the points to 12 thou.",
  series: Str = "Kestrel engine (KE)",
  first: Str = "1",
) {
  tab.type("Summary", summary)
  tab.type("Advice", advice)
  tab.type("Assembly and series", series)
  tab.type("First number", first)
}

// The answers as an expert would tick them now.
pub fn Club.ticks(self, ids: [Str]) -> Seen<List<Tick>> {
  shown = ids.map(id => @eve.send(Server.answers.one(id)))
  Seen.of(shown.map(it => Tick { id: it.id, revision: it.version.revision, part_id: it.part?.id }))
}

// Has Eve file answers from the library.
pub fn Club.file(self, ids: [Str], part_id: Text?) {
  @eve.send(Server.filing.file(@ticks(ids), part_id))
}

pub fn Club.part_of(self, id: Str) -> Text? { @ann.send(Server.answers.one(id)).part?.name }

pub fn Club.withdraw(self, id: Str) {
  @eve.send(Server.answers.set_withdrawn(@seen_answer(id), true))
}

pub fn Club.put_back(self, id: Str) {
  @eve.send(Server.answers.set_withdrawn(@seen_answer(id), false))
}

// Has Ann ask about her tourer, and returns the question's id.
pub fn Club.ask(self, title: Str, topic: Topic = :ignition) -> Text {
  @ann.send(Server.questions.ask(NewQuestion { car_id: @tourer, topic, title, details: "Why?" }))
}

// Has someone else add a car with engine KE 12600 and ask about it, and returns the question's id.
pub fn Club.ask_as(self, member: TestClient, title: Str) -> Text {
  car_id = add_car(member, @with_engine(stamp(@series.ke, 12600)), is_listed: false)
  member.send(Server.questions.ask(NewQuestion {
    car_id,
    topic: :ignition,
    title,
    details: "Why?",
  }))
}

// Has Ann ask "Misfire", and Eve send her "Coil", for KE 12000–13000. Returns their ids.
pub fn Club.ask_and_answer(self) -> (Text, Text) {
  (question_id, answer_id) = (@ask("Misfire"), @write("Coil", @series.ke, 12000, 13000))
  @send(question_id, answer_id)
  (question_id, answer_id)
}

pub fn Club.waiting(self) -> List<Summary> {
  @eve.send(Server.desk.queue(:waiting)).map(row => row.question)
}

pub fn Club.status_of(self, id: Str) -> Status { @ann.send(Server.threads.one(id)).summary.status }

pub fn Club.seen_question(self, id: Str) -> Seen<Progress> {
  Seen.of(@ann.send(Server.threads.one(id)).progress)
}

pub fn Club.close(self, id: Str) { @ann.send(Server.questions.close(@seen_question(id))) }

// Has Eve send an answer from the library.
pub fn Club.send(self, question_id: Str, answer_id: Str) {
  @eve.send(Server.replies.send(question_id, @seen_answer(answer_id)))
}

// Eve's call to send a new answer, from a screen that's drawn now.
pub fn Club.replying(self, question_id: Str, text: Writing) -> ExportCall<()> {
  seen = Seen.of(@eve.send(Server.threads.one(question_id)).remark_ids)
  Server.replies.write_and_send(question_id, seen, text)
}

pub fn Club.report(self, question_id: Str, answer_id: Str) {
  @ann.send(Server.feedback.report(question_id, @seen_answer(answer_id), "It's too long."))
}

pub fn Club.solved(self, question_id: Str, answer_id: Str) {
  @ann.send(Server.feedback.solved(@seen_question(question_id), @seen_answer(answer_id)))
}
