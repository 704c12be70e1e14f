// These tests break each rule on purpose. The mutations never do, so nothing else would notice if a
// rule were weakened or removed.
import ../share/serials { Number, Range, Stamp }

// Ann has a car with engine KE 150, and has asked about it and added a message. Eve has written
// an answer for KE 100 to 200.
fn sample_state() -> State {
  var sample = State {}
  sample.series.insert("KE", Series { assembly: :engine, name: "Kestrel", prefix: "KE" })
  sample.parts.insert("plugs", Part { topic: :ignition, name: "Plugs" })
  sample.cars.insert("tourer", tourer("ann"))
  sample.answers.insert("gap", answer_by("eve"))
  sample.questions.insert("misfire", question_by("ann"))
  sample.posts.insert(("misfire", "1"), post_by("ann", :message("Only when hot.")))
  sample
}

fn question_by(
  asker_id: Str,
  status: Status = :waiting,
  title: Title = "Misfire",
  solved_by: Text? = none,
  at: Moment = Moment.epoch(),
) -> Private<Question> {
  Private(asker_id, Question {
    car_id: "tourer",
    topic: :ignition,
    title,
    details: "Why?",
    asked_at: at,
    status,
    since: at,
    solved_by,
  })
}

fn post_by(user_id: Str, event: Event) -> Private<Post> {
  Private("ann", Post { signed: signed_by(user_id), event })
}

fn signed_by(user_id: Str) -> Signed { Signed { by: user_id, at: Moment.epoch() } }

fn answer_by(user_id: Str) -> Answer {
  scope = Scope { assembly: :engine, series_id: "KE", range: Range { first: 100, last: 200 } }
  advice = Advice { topic: :ignition, title: "Plug gap", body: "18 thou.", scope }
  Answer { advice, written: signed_by(user_id) }
}

// Returns the rule that Eve would break by saving her answer under `id`, with this edit.
fn broken_by_answer(id: Str, make_edit: fn(edit Answer)) -> Text {
  var answer = answer_by("eve")
  make_edit(edit answer)
  broken_by("eve", db => db.answers.put(id, answer))
}

fn tourer(owner_id: Str, engine_number: Number? = 150) -> Private<Car> {
  stamps = Stamps { engine: Stamp { series_id: "KE", number: engine_number } }
  Private(owner_id, Car { description: Description { model: "Tourer" }, stamps })
}

// Eve is an expert, Max is the admin, and anyone else is a member.
table role_of(user_id: Str) -> Role {
  "eve" => :expert
  "max" => :admin
  else  => :member
}

// Returns the rule that `user_id` would break by making this edit, or "" if there's none.
fn broken_by(user_id: Str, make_edit: fn(edit State)) -> Text {
  broken_from(sample_state(), user_id, make_edit)
}

fn broken_from(before: State, user_id: Str, make_edit: fn(edit State)) -> Text {
  var after = copy before
  var tx = saved_state.fake_tx(user_id, Moment.epoch(), role_of(user_id).rank())
  make_edit(edit after)
  saved_state.run_rules(before, after, edit tx)
  if tx.broken_rule is some(rule) { "{rule.text()}" } else { "" }
}

test "only an admin sets someone else's name" {
  expect broken_by(each("ann", "max"), db => db.names.put("ann", "Ann")) == ""
  expect broken_by(each("bo", "eve"), db => db.names.put("ann", "Ann")).contains("only an admin")
}

test "nobody is listed as disabled unless their account is" {
  expect broken_by(each("eve", "max"), db => db.disabled.put("ann", ())).contains("as disabled")
}

test "only an expert changes the number series" {
  renamed = Series { assembly: :engine, name: "Merlin", prefix: "ME" }
  id = each("KE", "ME")
  expect broken_by("eve", db => db.series.put(id, renamed)) == ""
  expect broken_by(each("ann", "max"), db => db.series.put(id, renamed)).contains("only an expert")
}

test "a series is never removed, or moved to another assembly" {
  moved = Series { assembly: :axle, name: "Kestrel", prefix: "KE" }
  expect broken_by("eve", db => db.series.put("KE", moved)).contains("never removed")
  expect broken_by("eve", db => db.series.remove("KE")).contains("never removed")
}

test "only an expert changes the parts" {
  (id, coil) = (each("plugs", "new"), Part { topic: :ignition, name: "Coil" })
  expect broken_by("eve", db => db.parts.put(id, coil)) == ""
  expect broken_by("eve", db => db.parts.remove("plugs")) == ""
  other = each("ann", "max")
  expect broken_by(other, db => db.parts.put(id, coil)).contains("only an expert")
  expect broken_by(other, db => db.parts.remove("plugs")).contains("only an expert")
}

test "a part is never moved to another topic" {
  moved = Part { topic: :electrics, name: "Plugs" }
  expect broken_by("eve", db => db.parts.put("plugs", moved)).contains("never moved")
}

test "no part is named like the heading for answers with none, but one that already is may stay" {
  unnamed = Part { topic: :ignition, name: each("No part", " no PART") }
  id = each("plugs", "new")
  expect broken_by("eve", db => db.parts.put(id, unnamed)).contains("like the heading")

  var before = sample_state()
  before.parts.put("plugs", unnamed)
  coil = Part { topic: :ignition, name: "Coil" }
  expect broken_from(before, "eve", db => db.parts.put(id, coil)) == ""
}

test "only its owner adds, changes or removes a car" {
  expect broken_by("ann", db => db.cars.put("tourer", tourer("ann", engine_number: 151))) == ""
  other = each("bo", "eve", "max")
  expect broken_by(other, db => db.cars.put("tourer", tourer(other))).contains("only its owner")
  expect broken_by(other, db => db.cars.put("new", tourer("ann"))).contains("only its owner")
  expect broken_by(other, db => db.cars.remove("tourer")).contains("only its owner")
}

test "only an expert changes an answer, and none is deleted" {
  expect broken_by("eve", db => db.answers.put("new", answer_by("eve"))) == ""
  other = each("ann", "max")
  expect broken_by(other, db => db.answers.put("new", answer_by(other))).contains("only an expert")
  expect broken_by("eve", db => db.answers.remove("gap")).contains("none is deleted")
}

test "an answer is signed by whoever wrote it, and by whoever revised it" {
  expect broken_by_answer(each("gap", "new"), it => it.written.by = "fay").contains("is signed")
  expect broken_by_answer("gap", it => it.advice.body = "25 thou.").contains("is signed")
  expect broken_by_answer("new", it => it.written.at += 1h).contains("is signed")
  reviser = signed_by(each("eve", "fay"))
  expect broken_by_answer(each("gap", "new"), it => it.revised = reviser).contains("is signed")
}

// Fay has revised Eve's answer twice, and withdrawn it. Returns the rule that Eve would break by
// putting it back with this edit.
fn broken_by_putting_back(make_edit: fn(edit Answer)) -> Text {
  var before = sample_state()
  var answer = Answer { ..answer_by("eve"), revised: signed_by("fay"), revision: 3 }
  before.answers.put("gap", Answer { ..answer, is_withdrawn: true })
  make_edit(edit answer)
  broken_from(before, "eve", db => db.answers.put("gap", answer))
}

fn reword(edit answer: Answer, reviser_id: Str, revision: Int) {
  answer.advice.body = "25 thou."
  answer.revised = signed_by(reviser_id)
  answer.revision = revision
}

test "a revision stays in the name of the expert who made it" {
  expect broken_by_putting_back(_ => {}) == ""
  other = each(none, some(signed_by("eve")))
  expect broken_by_putting_back(it => it.revised = other).contains("is signed")
  expect broken_by_putting_back(it => reword(edit it, "fay", 4)).contains("is signed")
}

test "an answer's revision goes up when its advice changes, and otherwise stays" {
  expect broken_by_putting_back(it => reword(edit it, "eve", 4)) == ""
  (not_higher, not_the_same) = (each(1, 3), each(1, 4))
  expect broken_by_putting_back(it => reword(edit it, "eve", not_higher)).contains("goes up")
  expect broken_by_putting_back(it => it.revision = not_the_same).contains("otherwise stays")
}

test "an answer names a series of its own assembly" {
  expect broken_by_answer("new", it => it.advice.scope.assembly = :axle).contains("own assembly")
  expect broken_by_answer("new", it => it.advice.scope.series_id = "ME").contains("own assembly")
}

test "an answer only names a part of its own topic" {
  id = each("gap", "new")
  expect broken_by_answer(id, it => it.part_id = "plugs") == ""
  expect broken_by_answer(id, it => it.part_id = "coil").contains("its own topic")

  var before = sample_state()
  var answer = Answer { ..answer_by("eve"), part_id: "plugs" }
  before.answers.put("gap", answer)
  reword(edit answer, "eve", 2)
  answer.advice.topic = :brakes
  expect broken_from(before, "eve", db => db.answers.put("gap", answer)).contains("its own topic")
}

test "a part isn't removed while an answer names it" {
  var before = sample_state()
  is_withdrawn = each(false, true)
  before.answers.put("gap", Answer { ..answer_by("eve"), part_id: "plugs", is_withdrawn })
  expect broken_from(before, "eve", db => db.parts.remove("plugs")).contains("names it")
}

// Returns the rule that `user_id` would break by settling Eve's answer against a second one, which
// is at revision 2.
fn broken_by_settling(user_id: Str, signer_id: Str, revisions: (Int, Int)) -> Text {
  var before = sample_state()
  before.answers.insert("new", Answer { ..answer_by("fay"), revision: 2 })
  agreement = Agreement { revisions, signed: signed_by(signer_id) }
  broken_from(before, user_id, db => db.agreements.put(("gap", "new"), agreement))
}

test "only an expert settles an overlap, in their own name" {
  expect broken_by_settling("eve", "eve", (1, 2)) == ""
  other = each("ann", "max")
  expect broken_by_settling(other, other, (1, 2)).contains("settles an overlap")
  expect broken_by_settling("eve", "fay", (1, 2)).contains("settles an overlap")
}

test "an overlap is only settled for both answers as they stand" {
  revisions = each((2, 2), (1, 3), (1, 1), (2, 1))
  expect broken_by_settling("eve", "eve", revisions).contains("as they stand")
}

// Returns the rule that `user_id` would break by saving this question.
fn broken_by_question(user_id: Str, id: Str, question: Private<Question>) -> Text {
  broken_by(user_id, db => db.questions.put(id, question))
}

test "only a car's owner asks about it" {
  expect broken_by_question("ann", "new", question_by("ann")) == ""
  other = each("bo", "eve")
  expect broken_by_question(other, "new", question_by(each("ann", other))).contains("asks about it")
}

test "only its asker closes or removes a question, and nobody rewrites it" {
  expect broken_by_question("ann", "misfire", question_by("ann", :closed)) == ""
  expect broken_by_question("eve", "misfire", question_by("ann", :replied)) == ""
  expect broken_by_question("eve", "misfire", question_by("ann", :closed)).contains("only they")
  expect broken_by_question("max", "misfire", question_by("ann", :replied)).contains("only they")
  expect broken_by_question("eve", "misfire", question_by("eve")).contains("only they")
  expect broken_by_question("ann", "misfire", question_by("ann", title: "Leak")) != ""
  expect broken_by_question("ann", "misfire", question_by("ann", at: Moment.epoch() + 1h)) != ""
  expect broken_by("eve", db => db.questions.remove("misfire")).contains("only they")
}

test "only its asker reopens a question, or changes which answer solved it" {
  var before = sample_state()
  before.questions.put("misfire", question_by("ann", :closed, solved_by: "gap"))
  changed = each(question_by("ann"), question_by("ann", :closed, solved_by: each(none, "new")))
  expect broken_from(before, "ann", db => db.questions.put("misfire", changed)) == ""
  expect broken_from(before, "eve", db => db.questions.put("misfire", changed))
    .contains("only they")
}

test "an answer is only credited by closing the question" {
  closed = question_by("ann", :closed, solved_by: "gap")
  expect broken_by_question("ann", "misfire", closed) == ""
  expect broken_by_question("eve", "misfire", closed).contains("only they close")
  open = question_by("ann", each(:waiting, :replied), solved_by: "gap")
  expect broken_by_question(each("ann", "eve"), "misfire", open).contains("only credited")
}

fn broken_by_post(user_id: Str, id: Str, post: Private<Post>) -> Text {
  broken_by(user_id, db => db.posts.put(("misfire", id), post))
}

test "only the asker and the experts post, in their own names, and no post is rewritten" {
  (insider, outsider, hello) = (each("ann", "eve"), each("bo", "max"), Event.message("Hello"))
  expect broken_by_post(insider, "2", post_by(insider, hello)) == ""
  expect broken_by_post(outsider, "2", post_by(outsider, hello)).contains("own names")
  expect broken_by_post(insider, "2", post_by("fay", hello)).contains("own names")
  expect broken_by_post(insider, "1", post_by(insider, hello)).contains("rewritten")
  expect broken_by(insider, db => db.posts.remove(("misfire", "1"))).contains("rewritten")
}

test "a post can't be backdated, or given to someone other than the asker" {
  post = Post { signed: signed_by("eve"), event: :message("Hello") }
  early = Post { ..post, signed: Signed { by: "eve", at: Moment.epoch() - 1h } }
  expect broken_by_post("eve", "2", Private("ann", early)).contains("own names")
  expect broken_by_post("eve", "2", Private(each("bo", "eve"), post)).contains("own names")
}

test "only the asker posts that a question was closed or reopened, or about a misfit or a number" {
  misfit = Event.misfit(Misfit { answer_id: "gap", reason: "Too long." })
  event = each(Event.closed, :reopened, misfit, :renumbered(:axle))
  expect broken_by_post("ann", "2", post_by("ann", event)) == ""
  expect broken_by_post("eve", "2", post_by("eve", event)).contains("theirs to say")
}

test "only another expert answers or moves a question, even if its asker is an expert" {
  event = each(Event.answer(Sent { answer_id: "gap", revision: 1 }), :moved(:fuel))
  expect broken_by_post("eve", "2", post_by("eve", event)) == ""
  moving = post_by("ann", :moved(:fuel))
  expect broken_by_post("ann", "2", moving).contains("theirs to say")

  var eves = sample_state()
  eves.questions.put("misfire", question_by("eve"))
  own = Private("eve", Post { signed: signed_by("eve"), event })
  expect broken_from(eves, "eve", db => db.posts.put(("misfire", "2"), own))
    .contains("theirs to say")
}

// Returns the rule that `user_id` would break by sending Eve's answer, once this edit has been
// made.
fn broken_by_sending(user_id: Str, prepare: fn(edit State)) -> Text {
  var before = sample_state()
  prepare(edit before)
  post = post_by(user_id, :answer(Sent { answer_id: "gap", revision: 1 }))
  broken_from(before, user_id, db => db.posts.put(("misfire", "2"), post))
}

test "only an expert sends an answer, and only a current one that fits an open question's car" {
  expect broken_by_sending("eve", _ => {}) == ""
  expect broken_by_sending("ann", _ => {}).contains("sends an answer")
  revised = Answer { ..answer_by("eve"), revision: 2 }
  expect broken_by_sending("eve", db => db.answers.put("gap", revised)).contains("current")
  wrong_car = tourer("ann", engine_number: each(none, 99, 201))
  expect broken_by_sending("eve", db => db.cars.put("tourer", wrong_car)).contains("fits")
  withdrawn = Answer { ..answer_by("eve"), is_withdrawn: true }
  expect broken_by_sending("eve", db => db.answers.put("gap", withdrawn)).contains("current")
  closed = question_by("ann", :closed)
  expect broken_by_sending("eve", db => db.questions.put("misfire", closed)).contains("open")
}

fn card_by(
  user_id: Str,
  reviewed: Signed? = none,
  reasons: List<Body> = ["Too long."],
  sequence: Int = 1,
) -> Private<ReportCard> {
  stamp = Stamp { series_id: "KE", number: 150 }
  reports = reasons.map(reason => Report { reason, assembly: :engine, stamp, at: Moment.epoch() })
  Private(user_id, ReportCard { reports, revision: 1, reviewed, sequence })
}

test "only the asker reports that an answer didn't fit" {
  key = ("misfire", "gap")
  expect broken_by("ann", db => db.report_cards.put(key, card_by("ann"))) == ""
  other = each("bo", "eve")
  card = card_by(each("ann", other))
  expect broken_by(other, db => db.report_cards.put(key, card)).contains("only the asker reports")

  var reported = sample_state()
  reported.report_cards.insert(key, card_by("ann"))
  expect broken_from(reported, other, db => db.report_cards.remove(key))
    .contains("only the asker reports")
}

test "only an expert reviews a report, in their own name, and without rewriting it" {
  var reported = sample_state()
  key = ("misfire", "gap")
  reported.report_cards.insert(key, card_by("ann"))
  for (user_id, card, is_allowed) in [
    ("eve", card_by("ann", signed_by("eve")), true),
    ("ann", card_by("ann", signed_by("ann")), false),
    ("eve", card_by("ann", signed_by("fay")), false),
    ("eve", card_by("ann", signed_by("eve"), reasons: ["It fits."]), false),
  ] {
    expect (broken_from(reported, user_id, db => db.report_cards.put(key, card)) == "")
      == is_allowed
  }
}

test "a report isn't replaced before an expert has dealt with it" {
  var reported = sample_state()
  key = ("misfire", "gap")
  (first, second) = (card_by("ann"), card_by("ann", reasons: ["Too wide."], sequence: 2))
  reported.report_cards.insert(key, first)
  expect broken_from(reported, "ann", db => db.report_cards.put(key, second)).contains("is lost")
  both = card_by("ann", reasons: ["Too long.", "Too wide."], sequence: 2)
  expect broken_from(reported, "ann", db => db.report_cards.put(key, both)) == ""

  reported.report_cards.put(key, card_by("ann", signed_by("eve")))
  expect broken_from(reported, "ann", db => db.report_cards.put(key, second)) == ""
}

test "a new report can't pass for one that an expert has seen" {
  var reported = sample_state()
  key = ("misfire", "gap")
  reported.report_cards.insert(key, card_by("ann", signed_by("eve"), sequence: 2))
  next = card_by("ann", reasons: ["Too wide."], sequence: each(1, 2))
  expect broken_from(reported, "ann", db => db.report_cards.put(key, next))
    .contains("sequence goes up")
}
