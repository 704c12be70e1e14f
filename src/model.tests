// Plays generated steps on the real server and on a plain model, which is written from NOTES.md and
// calls none of the app's code. There are so few topics, series and numbers that steps often meet.
import calls { Edit, Seen }
import tasks
import extra/data_table
import server/scenarios { Call, TestClient, kill, start, wait }
import ../share/serials { Assembly, Range, Stamp }
import ../share/topics { Topic }
import ./advice
import ./answers { Writing }
import ./club { Club, correcting, new_club, writing }
import ./desk
import ./feedback
import ./filing
import ./fitting_cars
import ./library
import ./main { play }
import ./offers
import ./overlaps { Pair }
import ./questions
import ./replies
import ./state { Status }
import ./swaps { NewSwap }
import ./threads { Summary }

table Series | assembly: Assembly {
  kc         | :chassis
  ke         | :engine
  me         | :engine
  ba         | :axle
}

table Part | is_about_fuel: Bool {
  coil     | false
  plugs    | false
  jets     | true
}

type Digit = Int where 1 <= it <= 3
type Slot = Int where 0 <= it <= 2  // which of the library's three answers

data Plate { series: Series, is_series_known: Bool, number: Digit?, has_note: Bool = false }

data Tip { is_about_fuel: Bool, series: Series, first: Digit, last: Digit? }
  where first <= (last else first)

type Step =
  | correct(Plate)
  | swap(Plate)
  | undo(Assembly)
  | revise(Slot, Tip)
  | revise_and_file(Slot, Tip, Part?)
  | file(Slot, Slot, Part?)
  | set_withdrawn(Slot, Bool)
  | settle(Slot, Slot)
  | send(Slot)
  | report(Slot)
  | solved(Slot)
  | say(is_expert: Bool)
  | close
  | reopen

// What Ann and Eve are shown. The lists of Bools have one for each answer.
data Shown {
  offered: List<Bool>,
  offer_count: Int,
  advised: List<Bool>,
  cars_fitted: List<Int?>,
  marked_as_misfit: List<Bool>,
  marked: List<Bool>,
  marked_on_car: List<Bool>,
  unsettled_overlaps: List<Int>,
  parts: List<Text?>,
  flag_count: Int,
  sent: List<Slot>,
  still_holds: List<Bool>,
  is_misfit: List<Bool>,
  status: Status,
}

// ## The model

// `reported` is the plate in the latest report since the last revision.
data Entry {
  tip: Tip,
  part: Part? = none,
  is_withdrawn: Bool = false,
  reported: Plate? = none,
  blamed: List<Plate> = [],
}

// Ann has one car, and has asked one question about its ignition. The last plate of each assembly
// is the one in the car.
data Model {
  plates: List<List<Plate>>,
  library: List<Entry>,
  settled: List<(Slot, Slot)> = [],
  sent: List<Slot> = [],
  status: Status = :replied,
}

const slots: List<Slot> = [0, 1, 2]

fn covers(tip: Tip, number: Int) -> Bool { tip.first <= number <= (tip.last else 3) }

fn Model.plate_on(self, assembly: Assembly) -> Plate {
  @plates[Int(assembly)].last() else panic("an assembly is never missing")
}

fn Model.numbers(self) -> List<(Series?, Digit?)> {
  Assembly.all.map(assembly => number_of(@plate_on(assembly)))
}

fn number_of(plate: Plate) -> (Series?, Digit?) {
  (if plate.is_series_known { some(plate.series) } else { none }, plate.number)
}

fn Model.is_reported(self, slot: Slot) -> Bool {
  @library[slot].reported is some(plate) and @numbers().has(number_of(plate))
}

fn Model.holds(self, slot: Slot) -> Bool {
  Entry { tip, is_withdrawn, .. } = @library[slot]
  plate = @plate_on(tip.series.assembly)
  number = plate.number else return false
  not is_withdrawn and plate.is_series_known and plate.series == tip.series and covers(tip, number)
}

fn Model.cars_fitted(self, slot: Slot) -> Int? {
  if @library[slot].is_withdrawn { return none }
  if @holds(slot) { 1 } else { 0 }
}

fn Model.overlap(self, one: Slot, other: Slot) -> Bool {
  (a, b) = (@library[one], @library[other])
  if one == other or a.is_withdrawn or b.is_withdrawn { return false }
  if a.tip.is_about_fuel != b.tip.is_about_fuel { return false }
  if a.part is none or b.part is none {
    return a.tip.series == b.tip.series
      and [1, 2, 3].any(number => covers(a.tip, number) and covers(b.tip, number))
  }

  a.part == b.part and one_car_could_fit(a.tip, b.tip)
}

// This tries every car, whether or not the club has it.
fn one_car_could_fit(a: Tip, b: Tip) -> Bool {
  for engine_series in [Series.ke, :me] {
    for digits in 0..27 {
      car = [
        (Series.kc, digits % 3 + 1),
        (engine_series, digits / 3 % 3 + 1),
        (Series.ba, digits / 9 + 1),
      ]
      if [a, b].all(
        tip => car.any(((series, number)) => series == tip.series and covers(tip, number))
      ) {
        return true
      }
    }
  }

  false
}

fn suits(choice: Part?, tip: Tip) -> Bool {
  choice is none or choice?.is_about_fuel == tip.is_about_fuel
}

fn Model.is_left_to_try(self, slot: Slot) -> Bool {
  @sent.has(slot) and @holds(slot) and not @is_reported(slot)
}

fn Model.has_advice(self) -> Bool { slots.any(slot => @is_left_to_try(slot)) }

// Whether a revision would narrow an answer that Ann was sent to one of her numbers, or move one
// that's already that narrow into the number's own series.
fn Model.gives_away(self, slot: Slot, tip: Tip) -> Bool {
  plates = @plates.flat_map(history => copy history) + @library.flat_map(entry => copy entry.blamed)
  @sent.has(slot)
    and plates.any(plate => tells_of(tip, plate) > tells_of(@library[slot].tip, plate))
}

// 1 if the range is just the plate's digits, and 2 if it has its series too.
fn tells_of(tip: Tip, plate: Plate) -> Int {
  if plate.number != tip.first or tip.last != tip.first { return 0 }
  if plate.is_series_known and plate.series == tip.series { 2 } else { 1 }
}

fn Model.allows(self, step: Step) -> Bool {
  match step {
    :correct(_) | :set_withdrawn(_, _) => true
    :revise(slot, tip) => not @gives_away(slot, tip)
    :revise_and_file(slot, tip, choice) => not @gives_away(slot, tip) and suits(choice, tip)
    :file(one, other, choice) =>
      suits(choice, @library[one].tip) and suits(choice, @library[other].tip)
    :swap(plate) => plate.series.assembly is not :chassis
    :undo(assembly) => @plates[Int(assembly)].size > 1
    :settle(one, other) => @overlap(one, other)
    :send(slot) => @status is not :closed and @holds(slot) and not @sent.has(slot)
    :report(slot) => @is_left_to_try(slot)
    :solved(slot) => @status is not :closed and @is_left_to_try(slot)
    :say(_) | :close => @status is not :closed
    :reopen => @status is :closed
  }
}

// Returns false, and changes nothing, if the step has to be refused.
fn Model.apply(edit self, step: Step) -> Bool {
  if not @allows(step) { return false }
  (had_advice, numbers) = (@has_advice(), @numbers())
  @carry_out(step)

  // This doesn't ask which step it was, so it covers every way of losing an answer.
  if @status is :replied and not @has_advice() and (had_advice or @numbers() != numbers) {
    @status = :waiting
  }

  true
}

fn Model.carry_out(edit self, step: Step) {
  match step {
    :correct(plate) => {
      _ = @plates[Int(plate.series.assembly)].pop()
      @plates[Int(plate.series.assembly)].push(plate)
    }
    :swap(plate) => @plates[Int(plate.series.assembly)].push(plate)
    :undo(assembly) => _ = @plates[Int(assembly)].pop()
    :revise(slot, tip) => if tip != @library[slot].tip {
      @library[slot] = Entry { ..@library[slot], tip, reported: none }
      @settled.retain(pair => pair.0 != slot and pair.1 != slot)
      if not suits(@library[slot].part, tip) { @library[slot].part = none }
    }
    :revise_and_file(slot, tip, choice) => {
      @carry_out(:revise(slot, tip))
      @library[slot].part = choice
    }
    :file(one, other, choice) => for slot in [one, other] { @library[slot].part = choice }
    :set_withdrawn(slot, is_withdrawn) => @library[slot].is_withdrawn = is_withdrawn
    :settle(one, other) => @settled.extend([(one, other), (other, one)])
    :send(slot) => {
      @sent.push(slot)
      @status = :replied
    }
    :report(slot) => {
      plate = @plate_on(@library[slot].tip.series.assembly)
      @library[slot].reported = plate
      @library[slot].blamed.push(plate)
      @status = :waiting
    }
    :say(is_expert) => @status = if is_expert { :replied } else { :waiting }
    :solved(_) | :close => @status = :closed
    :reopen => @status = :waiting
  }
}

fn Model.shown(self) -> Shown {
  offered =
    slots.map(slot => @holds(slot) and not @library[slot].tip.is_about_fuel and not @sent.has(slot))
  flags =
    slots.map(one => slots.count(other => @overlap(one, other) and not @settled.has((one, other))))
  Shown {
    offered,
    offer_count: if @status is :closed { 0 } else { offered.count(it => it) },
    advised: slots.map(slot => @holds(slot)),
    cars_fitted: slots.map(slot => @cars_fitted(slot)),
    marked_as_misfit: slots.map(slot => @holds(slot) and @is_reported(slot)),
    marked: flags.map(count => count > 0),
    marked_on_car: slots.map(slot => @holds(slot) and flags[slot] > 0),
    unsettled_overlaps: flags,
    parts: @library.map(entry => entry.part.map(it => Text(it.name))),
    flag_count: flags.sum() / 2,
    sent: @sent,
    still_holds: @sent.map(slot => @holds(slot)),
    is_misfit: @sent.map(slot => @is_reported(slot)),
    status: @status,
  }
}

// ## The server

type Desk { club: Club, question_id: Text, answer_ids: List<Text>, part_ids: List<Text> }

// Every number is known, and the first answer has been sent. The first two overlap.
fn open_desk() -> (Desk, Model) {
  club = new_club()
  tips = [(Series.ke, 2), (Series.ke, 3), (Series.ba, 3)].map(((series, last)) => Tip {
    is_about_fuel: false,
    series,
    first: 1,
    last,
  })

  answer_ids = tips.map(tip => club.eve.send(Server.answers.write(writing_of(club, tip))))
  question_id = club.ask("Misfire")
  part_ids = Part.all.map(
    it => club.add_part(it.name, topic: if it.is_about_fuel { :fuel } else { :ignition })
  )
  server = Desk { club, question_id, answer_ids, part_ids }

  plates = [Series.kc, :ke, :ba].map(series => Plate { series, is_series_known: true, number: 2 })
  for plate in plates { expect server.post(:correct(plate)) }
  expect server.post(:send(0))
  (
    server,
    Model {
      plates: plates.map(plate => [plate]),
      library: tips.map(tip => Entry { tip }),
      sent: [0],
    },
  )
}

fn series_id(club: Club, series: Series) -> Text {
  match series {
    :kc => club.series.kc
    :ke => club.series.ke
    :me => club.series.me
    :ba => club.series.ba
  }
}

fn stamp_of(club: Club, plate: Plate) -> Stamp {
  Stamp {
    series_id: if plate.is_series_known { series_id(club, plate.series) } else { none },
    number: plate.number,
    note: if plate.has_note { "Faint" } else { "" },
  }
}

fn writing_of(club: Club, tip: Tip) -> Writing {
  topic: Topic = if tip.is_about_fuel { :fuel } else { :ignition }
  writing("Tip", series_id(club, tip.series), tip.first, tip.last, topic: topic)
}

fn Desk.id_of(self, choice: Part?) -> Text? { @part_ids[Int(try choice)] }

// The request that a screen which is drawn now would send.
fn Desk.request(self, step: Step) -> Call {
  (club, id, ids) = (@club, @question_id, @answer_ids)
  (ann, eve) = (club.ann, club.eve)
  match step {
    :correct(plate) =>
      ann.new_call(correcting(ann, club.tourer, plate.series.assembly, stamp_of(club, plate)))
    :swap(plate) => {
      swap = NewSwap { fitted: stamp_of(club, plate) }
      ann.new_call(Server.swaps.record(club.seen_tourer(), plate.series.assembly, swap))
    }
    :undo(assembly) => ann.new_call(Server.swaps.undo(club.seen_tourer(), assembly))
    :revise(slot, tip) => {
      was = eve.send(Server.answers.one(ids[slot])).writing
      var now = writing_of(club, tip)
      if now.topic == was.topic { now.part_id = was.part_id }
      eve.new_call(Server.answers.revise(ids[slot], Edit.of(was, now)))
    }
    :revise_and_file(slot, tip, choice) => {
      was = eve.send(Server.answers.one(ids[slot])).writing
      now = Writing { ..writing_of(club, tip), part_id: @id_of(choice) }
      eve.new_call(Server.answers.revise(ids[slot], Edit.of(was, now)))
    }
    :file(one, other, choice) =>
      eve.new_call(Server.filing.file(club.ticks([ids[one], ids[other]]), @id_of(choice)))
    :set_withdrawn(slot, is_withdrawn) =>
      eve.new_call(Server.answers.set_withdrawn(club.seen_answer(ids[slot]), is_withdrawn))
    :settle(one, other) => {
      pair = Pair {
        one: club.seen_answer(ids[one]).value,
        other: club.seen_answer(ids[other]).value,
      }

      eve.new_call(Server.overlaps.settle(Seen.of(pair)))
    }
    :send(slot) => eve.new_call(Server.replies.send(id, club.seen_answer(ids[slot])))
    :report(slot) => ann.new_call(Server.feedback.report(id, club.seen_answer(ids[slot]), "No."))
    :solved(slot) =>
      ann.new_call(Server.feedback.solved(club.seen_question(id), club.seen_answer(ids[slot])))
    :say(is_expert) =>
      (if is_expert { eve } else { ann }).new_call(Server.questions.say(id, "Well?"))
    :close => ann.new_call(Server.questions.close(club.seen_question(id)))
    :reopen => ann.new_call(Server.questions.reopen(club.seen_question(id)))
  }
}

// Returns whether the step was accepted.
fn Desk.post(self, step: Step) -> Bool {
  status = @request(step).send().status()
  expect status == 200 or status == 400
  status == 200
}

fn Desk.summary(self) -> Summary { @club.ann.send(Server.threads.one(@question_id)).summary }

fn Desk.shown(self) -> Shown {
  (ann, eve, ids) = (@club.ann, @club.eve, @answer_ids)
  thread = ann.send(Server.threads.one(@question_id))
  sent = thread.entries.filter_map(it => if it.content is :answer(found) {
    some(copy found)
  } else {
    none
  })

  offered = eve.send(Server.offers.for_question(@question_id)).fitting
  advised = ann.send(Server.advice.for_car(@club.tourer, none)).fitting
  rows = ann.send(Server.library.search(data_table.Query {})).rows
  Shown {
    offered: ids.map(id => offered.any(it => it.answer.id == id)),
    offer_count: eve.send(Server.desk.queue(thread.summary.status))[0].offer_count,
    advised: ids.map(id => advised.any(it => it.answer.id == id)),
    cars_fitted: ids.map(id => eve.send(Server.fitting_cars.of_answer(id, false))?.count),
    marked_as_misfit: ids.map(id => advised.any(it => it.answer.id == id and it.was_reported)),
    marked: ids.map(id => rows.any(it => it.id == id and it.is_flagged)),
    marked_on_car: ids.map(id => advised.any(it => it.answer.id == id and it.is_flagged)),
    unsettled_overlaps: ids.map(
      id => ann.send(Server.overlaps.of_answer(id)).count(it => it.settled is none)
    ),
    parts: ids.map(id => @club.part_of(id)),
    flag_count: eve.send(Server.overlaps.flagged()).count,
    sent: sent.flat_map(it => slots.filter(slot => ids[slot] == it.answer.id)),
    still_holds: sent.map(it => it.fit is :fits and not it.answer.version.is_withdrawn),
    is_misfit: sent.map(it => it.outcome is :misfit),
    status: thread.summary.status,
  }
}

// ## The tests

type Steps = List<Step> where it.size <= 16

test "the desk agrees with a plain model, also after a restart" (steps: Steps) with scenarios {
  set_time_limit(5m)
  compare(steps)
}

// Few of the steps above would report an answer while it still fits.
test "it does so after a report too" (steps: Steps) with scenarios {
  set_time_limit(5m)
  compare([Step.report(0)] + steps)
}

// Nor would they often leave several answers under one part.
test "and with every answer under one part" (steps: Steps) with scenarios {
  set_time_limit(5m)
  compare([Step.file(0, 1, :coil), :file(2, 2, :coil)] + steps)
}

fn compare(steps: [Step]) {
  play(() => {
    (server, first) = open_desk()
    var model = copy first
    for step in steps {
      was = server.summary()
      wait(1s)
      began = Clock.now()
      expect server.post(step) == model.apply(step)
      expect server.shown() == model.shown()

      // A wait starts when the question changes hands, and at no other time.
      since = server.summary().since
      expect if model.status == was.status { since == was.since } else { since.ms() >= began.ms() }
    }

    kill()
    start([])
    expect server.shown() == model.shown()
  })
}

// Each of these changes what another may do.
const rivals: List<Step> = [
  :send(1),
  :swap(Plate { series: :ke, is_series_known: true, number: none }),
  :correct(Plate { series: :ke, is_series_known: true, number: 3 }),
  :revise(1, Tip { is_about_fuel: false, series: :ke, first: 1, last: 1 }),
  :file(1, 2, :coil),
  :set_withdrawn(0, true),
  :set_withdrawn(1, true),
  :settle(0, 1),
  :report(0),
  :solved(0),
  :close,
]

test "any two steps that race end as if they'd been taken in turn" with scenarios {
  set_time_limit(5m)
  (one, other) = (each(0..rivals.size), each(0..rivals.size))

  // The second is a little behind, so every pair is tried both ways round.
  play(() => race([rivals[one], rivals[other]], lag: 1ms))
}

type Rival = Int where 0 <= it < rivals.size

// Each input has its tasks run in another order.
test "so do any three, in whichever order they run" (a: Rival, b: Rival, c: Rival) with scenarios {
  set_time_limit(5m)
  play(() => race([rivals[a], rivals[b], rivals[c]]))
}

// All the requests come from screens that were drawn before any of them was sent.
fn race(steps: [Step], lag: Duration = 0s) {
  (server, model) = open_desk()
  requests = steps.map(step => server.request(step))
  statuses = tasks.map_index(steps.size, i => {
    wait(lag * i)
    requests[i].send().status()
  })

  // A step may be refused because of one that came first, but one of them has to come first.
  expect statuses.has(200) and statuses.all(status => status is 200 | 400 | 409)
  var accepted = List<Step>()
  for i, step in steps {
    if statuses[i] == 200 { accepted.push(step) }
  }

  expect model.can_reach(server.shown(), accepted)
}

// Whether the model allows all of these steps in some order, and then shows this.
fn Model.can_reach(self, shown: Shown, steps: List<Step>) -> Bool {
  if steps.is_empty() { return @shown() == shown }
  for i, step in steps {
    var next = copy self, rest = copy steps
    _ = rest.remove(i)
    if next.apply(step) and next.can_reach(shown, rest) { return true }
  }

  false
}
