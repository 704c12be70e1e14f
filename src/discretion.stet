// An answer goes in the library, where every member can read it. This catches an expert who is
// about to copy an asker's number into one. It can't catch a number that's written some other way.
import calls
import server/backend { User }
import ../share/serials { Assembly, Range, Stamp }
import ./access
import ./answers { Writing }
import ./cars { Marking }
import ./state { State }

// Shorter numbers turn up in ordinary advice, as in "12 volts", so they only count after a prefix.
const least_telling_number = 1000

const zeros = ascii_set("0")
const after_a_prefix = ascii_set(" -/.")

pub fn check_new_answer(db: State, user: User, car_id: Str, writing: Writing) {
  check_car(db, user, car_id, "this car's", none, writing)
}

// A revision is checked against every car that the answer has been sent to.
pub fn check_revision(db: State, user: User, answer_id: Str, was: Writing, now: Writing) {
  claim if succeeds {
    every id: Text {
      if db.was_sent(id, answer_id) and db.saved_question(id) is some(question) {
        keeps_quiet(db, user, question.car_id, was.range, now.range)
      }
    }
  }

  posts = db.posts.all_with_key(it => it.answer, answer_id).keys()
  car_ids = posts.map(key => access.question(db, user, key.0).question.car_id)
  prove every id: Text {
    if db.was_sent(id, answer_id) and db.saved_question(id) is some(question) {
      (any key in posts { key.0 == id }) and car_ids.has(question.car_id)
    }
  }

  distinct = Set.of(car_ids)
  for car_id in distinct {
    invariant every done in car_ids {
      _rest.has(done) or keeps_quiet(db, user, done, was.range, now.range)
    }

    check_car(db, user, car_id, "an asker's", was, now)
  }
}

fn check_car(db: State, user: User, car_id: Str, whose: Str, was: Writing?, now: Writing) {
  claim if succeeds { keeps_quiet(db, user, car_id, was?.range, now.range) }

  for marking in markings_of(db, user, car_id) { check(marking, whose, was, now) }
}

// An expert isn't changing the range to just one of the car's numbers.
spec fn keeps_quiet(db: State, user: User, car_id: Str, was: Range?, now: Range) -> Bool {
  if access.is_expert(user) and now.last == now.first and was != now {
    not db.is_number_of(car_id, now.first)
  } else {
    true
  }
}

// All that an expert can see of a car's numbers. A report keeps one even after it's been corrected.
fn markings_of(db: State, user: User, car_id: Str) -> List<Marking> {
  claim if succeeds and access.is_expert(user) {
    every number: Int {
      if db.is_number_of(car_id, number) {
        any it in result { it.stamp.number == number }
      }
    }
  }

  car = access.car(db, user, car_id).car
  Assembly.all.map(assembly => cars.marking(db, assembly, car.stamps.on(assembly)))
    + car.swaps.map(swap => cars.marking(db, swap.assembly, swap.removed))
    + access.reports_about(db, user, car_id).map(it => cars.marking(db, it.assembly, it.stamp))
}

// What the answer already said is let through, or "3000 rpm" would keep it from being revised once
// it had been sent to chassis 3000.
fn check(marking: Marking, whose: Str, was: Writing?, now: Writing) {
  if adds_quote(was, now, marking) {
    fail calls.invalid(
      "That quotes {whose} {marking.assembly.name} number, and every member can read the library. Please leave it out."
    )
  }

  if adds_single_range(was, now, marking.stamp) {
    fail calls.invalid(
      "A range of just {whose} number would show it to every member. If the advice is only for that car, send a message instead."
    )
  }
}

// The digits give the number away in any series. Moving them into its own gives away more.
fn adds_single_range(was: Writing?, now: Writing, stamp: Stamp) -> Bool {
  number = stamp.number else return false
  if now.range != Range { first: number, last: number } { return false }
  earlier = was else return true
  earlier.range != now.range
    or (stamp.series_id == now.series_id and stamp.series_id != earlier.series_id)
}

// Nobody can tell what digits mean, so this only counts them.
fn adds_quote(was: Writing?, now: Writing, marking: Marking) -> Bool {
  found = quotes(now, marking)
  if found.total == 0 { return false }
  earlier = was.map(it => quotes(it, marking)) else Quotes {}
  found.total > earlier.total or found.after_prefix > earlier.after_prefix
}

data Quotes { total: Int = 0, after_prefix: Int = 0 }

fn quotes(writing: Writing, marking: Marking) -> Quotes {
  number = marking.stamp.number else return Quotes {}
  quotes_in("{writing.title}\n{writing.body}", marking.series?.prefix.trim() else "", number)
}

// How often the number is in the text, and not as part of a longer one.
fn quotes_in(text: Str, prefix: Str, number: Int) -> Quotes {
  var found = Quotes {}
  for spelling in Set.of(["", ",", ".", " "].map(mark => number.with_commas().replace(",", mark))) {
    pieces = text.split_text(spelling)
    for i in 1..pieces.size {
      if is_digit(pieces[i].bytes.first()) { continue }
      before = pieces[i - 1].trim_end_chars(zeros)
      if ends_with_prefix(pieces[i - 1], prefix) or ends_with_prefix(before, prefix) {
        found.total += 1
        found.after_prefix += 1
      } else if number >= least_telling_number and not is_digit(before.bytes.last()) {
        found.total += 1
      }
    }
  }

  found
}

fn ends_with_prefix(text: Str, prefix: Str) -> Bool {
  letters = prefix.trim_end_chars(after_a_prefix)
  not letters.is_empty() and text.trim_end_chars(after_a_prefix).ends_with(letters)
}

fn is_digit(byte: u8?) -> Bool { byte is some(found) and found.is_digit() }

expect quotes_in("On KE12345, use a shim.", "", 12345) == Quotes { total: 1 }
expect quotes_in("No. 012345, or KE 12,345", "KE", 12345) == Quotes { total: 2, after_prefix: 1 }
expect quotes_in("Part 123456, 912345 or 1234", "KE", 12345) == Quotes {}
expect quotes_in("Stamped B212345", "B2", 12345) == Quotes { total: 1, after_prefix: 1 }
expect quotes_in("On A/77", "A/", 77) == Quotes { total: 1, after_prefix: 1 }
expect quotes_in("Fit a 12 volt coil", "A", 12) == Quotes {}

// README.md gives these as the check's limits.
expect quotes_in("Not for kc 321", "KC", 321) == Quotes {}
expect quotes_in("As fitted in 1934", "KC", 1934) == Quotes { total: 1 }
expect quotes_in("From KC 11000", "KC", 1) == Quotes { total: 1, after_prefix: 1 }
