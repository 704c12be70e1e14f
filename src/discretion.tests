import server/scenarios
import ../share/serials { Number, Stamp }
import ./club { Club, new_club, stamp, writing }
import ./main { play }
import ./notices { mail_after }
import ./replies
import ./series { ListedSeries }

test "an answer to a question can't give the asker's number away" with scenarios {
  play(() => {
    club = new_club()
    id = club.ask("Misfire")
    for (text, why) in [
      (writing("For chassis KC4321", club.series.ke, 1, none), "quotes this car's chassis number"),
      (
        Writing { ..writing("Coil", club.series.ke, 1, none), body: "On 12345, retard it." },
        "engine number",
      ),
      (writing("Coil", club.series.ke, 12345, 12345), "just this car's number"),
    ] {
      expect club.eve.send(club.replying(id, text)) fails e and e.message.contains(why)
      expect club.eve.send(Server.replies.write_unsent(id, text)) fails e
        and e.message.contains(why)
    }

    club.eve.send(club.replying(id, writing("Coil", club.series.ke, 12345, 12400)))
  })
}

test "nor can it give away the number of an engine or an axle that was taken out" with scenarios {
  play(() => {
    club = new_club()
    id = club.ask("Misfire")
    club.swap_engine(stamp(club.series.me, 500))
    club.swap(:axle, stamp(club.series.ba, 7788))
    club.swap(:axle, stamp(club.series.ba, none))
    for (text, why) in [
      (writing("Unlike KE 12345", club.series.me, 1, none), "quotes this car's engine number"),
      (writing("Unlike BA 7788", club.series.me, 1, none), "quotes this car's axle number"),
      (writing("Shims", club.series.ba, 7788, 7788), "just this car's number"),
    ] {
      expect club.eve.send(club.replying(id, text)) fails e and e.message.contains(why)
      expect club.eve.send(Server.replies.write_unsent(id, text)) fails e
        and e.message.contains(why)
    }
  })
}

test "nor can a revision, after the member has reported that it didn't fit" with scenarios {
  play(() => {
    club = new_club()
    (id, coil) = (club.ask("Misfire"), club.write("Coil", club.series.ke, 12000, 13000))
    club.send(id, coil)
    club.report(id, coil)
    expect club.revise(coil, it => it.body = "It didn't suit KE 12345.") fails e
      and e.message.contains("engine number")
    expect club.revise_range(coil, 12345, 12345) fails e and e.message.contains("A range of just")
  })
}

test "nor can it have the number with a comma, or a short one after its prefix" with scenarios {
  play(() => {
    club = new_club()
    id = club.ask("Misfire")
    club.swap(:axle, stamp(club.series.ba, 77))
    text = writing(each("On KE 12,345", "With axle BA 77"), club.series.ke, 1, none)
    expect club.eve.send(club.replying(id, text)) fails e
      and e.message.contains("number, and every member can read")
  })
}

test "an answer that happens to have an asker's number in it can still be revised" with scenarios {
  play(() => {
    club = new_club()
    rpm = club.write("Timing at 4321 rpm", club.series.ke, 12345, 12345)
    club.send(club.ask("Misfire"), rpm)
    club.revise(rpm, it => it.body = "Retard it.")
  })
}

test "a range of just the asker's number is refused even if their series is unknown"
    with scenarios {
  play(() => {
    club = new_club()
    club.correct(:engine, Stamp { number: 23456 })
    id = club.ask("Misfire")
    expect add_unsent(club, id, club.series.ke, 23456, 23456) fails e
      and e.message.contains("just this car's number")
    expect club.library_size() == 0
    add_unsent(club, id, club.series.ke, 23456, 23457)
    add_unsent(club, id, club.series.ke, 23455, 23455)
    expect club.library_size() == 2
  })
}

test "so is one in another series or assembly, unless it's written from the Library"
    with scenarios {
  play(() => {
    club = new_club()
    (id, ke, me) = (club.ask("Misfire"), club.series.ke, club.series.me)
    expect add_unsent(club, id, me, 12345, 12345) fails e and e.message.contains("A range of just")
    expect add_unsent(club, id, ke, 4321, 4321) fails e and e.message.contains("A range of just")

    a = club.write("A", ke, 10000, 15999)
    club.send(id, a)
    expect club.revise(a, it => it = writing("A", me, 12345, 12345)) fails e
      and e.message.contains("A range of just")
    club.revise_range(a, 12345, none)
    _ = club.write("B", ke, 12345, 12345)
    expect club.library_size() == 2
  })
}

test "a range that's already just those digits can leave the number's series, but not enter it"
    with scenarios {
  play(() => {
    club = new_club()
    a = club.write("A", club.series.ke, 12345, 12345)
    club.send(club.ask("Misfire"), a)
    club.revise(a, it => it.series_id = club.series.me)
    expect club.revise(a, it => it.series_id = club.series.ke) fails e
      and e.message.contains("A range of just")
  })
}

fn add_unsent(club: Club, question_id: Str, series_id: Str, first: Number, last: Number) {
  club.eve.send(Server.replies.write_unsent(question_id, writing("Coil", series_id, first, last)))
}

test "a revision can't quote a number because the answer had its digits in another sense"
    with scenarios {
  play(() => {
    club = new_club()
    club.correct(:chassis, stamp(club.series.kc, 3000))
    a = club.write("A", club.series.ke, 10000, 15999)
    club.revise(a, it => it.body = "Check at 3000 rpm.")
    _ = mail_after(() => club.send(club.ask("Misfire"), a))
    was = club.ann.send(Server.answers.one(a))
    for body in [
      "Check at 3000 rpm. Ann's chassis KC 3000 is an exception.",
      "Not for KC 3000.",
      "Check at 3000 rpm, except on 3000.",
    ] {
      mail = mail_after(() => {
        expect club.revise(a, it => it.body = body) fails e
          and e.message.contains("quotes an asker's chassis number")
      })

      expect mail == "" and club.ann.send(Server.answers.one(a)) == was
    }

    club.revise(a, it => it.body = "When it's warm, check at 3000 rpm.")
    expect club.ann.send(Server.answers.one(a)).version.revision == was.version.revision + 1
  })
}

// ## Every way at once

type Route = write_and_send | write_unsent | revise | revise_while_withdrawn
type Place = in_the_car | swapped_out | only_in_a_report
type Secret = Int where 1 <= it <= 999_999_997

type Form = text(lead: Lead, grouping: Grouping, is_in_title: Bool) | range(Series)
type Series = kc | ke | me | ba

table Lead | text: Str {
  bare     | "no. "
  spaced   | "KE "
  joined   | "KE"
  hyphen   | "KE-"
  padded   | "KE 00"
}

table Grouping | mark: Str {
  plain        | ""
  commas       | ","
  dots         | "."
  spaces       | " "
}

test "whichever way an expert saves an answer for a car, it's refused just if it has the car's number" (
  route: Route,
  place: Place,
  number: Secret,
  form: Form,
) with scenarios {
  set_time_limit(2m)
  play(() => {
    club = new_club()
    club.correct(:chassis, Stamp {})
    club.correct(:engine, stamp(club.series.ke, number))
    (id, coil) = (club.ask("Misfire"), club.write("Coil", club.series.ke, 0, none))
    club.send(id, coil)
    match place {
      :in_the_car => {}
      :swapped_out => club.swap_engine(stamp(club.series.ke, number + 2))
      :only_in_a_report => {
        club.report(id, coil)
        club.correct(:engine, stamp(club.series.ke, number + 2))
      }
    }

    if route is :revise_while_withdrawn { club.withdraw(coil) }
    (telling, harmless) = match form {
      :text(lead, grouping, is_in_title) => (
        quoting(club, number, lead, grouping, is_in_title),
        quoting(club, number + 1, lead, grouping, is_in_title),
      )
      :range(series) => (
        writing("Shims", id_of(club, series), number, number),
        writing("Shims", club.series.ke, number, number + 2),
      )
    }

    // A short number with no prefix is ordinary advice, as in "12 volts".
    if number < 1000 and form is :text(:bare, _, _) {
      save(club, route, id, coil, telling)
    } else {
      expect save(club, route, id, coil, telling) fails e and e.message.contains("every member")
    }

    save(club, route, id, coil, harmless)
  })
}

fn id_of(club: Club, series: Series) -> Text {
  match series {
    :kc => club.series.kc
    :ke => club.series.ke
    :me => club.series.me
    :ba => club.series.ba
  }
}

fn quoting(club: Club, number: Int, lead: Lead, grouping: Grouping, is_in_title: Bool) -> Writing {
  text: Text = "Not on {spelled(number, lead, grouping)}, though."
  plain = writing("Shims", club.series.ke, 0, none)
  if is_in_title { Writing { ..plain, title: text } } else { Writing { ..plain, body: text } }
}

fn spelled(number: Int, lead: Lead, grouping: Grouping) -> Text {
  "{lead.text}{number.with_commas().replace(",", grouping.mark)}"
}

fn save(club: Club, route: Route, question_id: Str, answer_id: Str, text: Writing) {
  match route {
    :write_and_send => club.eve.send(club.replying(question_id, text))
    :write_unsent => club.eve.send(Server.replies.write_unsent(question_id, text))
    :revise | :revise_while_withdrawn => club.revise(answer_id, it => it = text)
  }
}

// ## Every way of changing what's quoted

// Each of these is a sentence. `longer` has the number's digits inside another number.
type Mention = number(Lead, Grouping) | longer | next_number
type Few = List<Mention> where it.size <= 3

data Wording { title: Mention?, body: Few }

fn Wording.mentions(self) -> List<Mention> {
  if @title is some(mention) { [mention] + @body } else { @body }
}

// How often it quotes the number, and how many of those are after the prefix.
fn Wording.tally(self, number: Int) -> (Int, Int) {
  bare = @mentions().count(it => it is :number(:bare, _))
  prefixed = @mentions().count(it => it is :number(_, _)) - bare
  (if number < 1000 { prefixed } else { bare + prefixed }, prefixed)
}

fn Wording.written(self, number: Int) -> Writing {
  Writing {
    ..writing("Shims", "ke", 0, none),
    title: "Shims. {@title.map(it => sentence(it, number)) else ""}",
    body: "Use two. {@body.map(it => sentence(it, number)).join(" ")}",
  }
}

fn sentence(mention: Mention, number: Int) -> Text {
  match mention {
    :number(lead, grouping) => "Not on {spelled(number, lead, grouping)}, though."
    :longer => "Order part 7{number}7."
    :next_number => "It suits KE {number + 1}."
  }
}

test "a revision is refused just if it quotes the number more often, in all or after its prefix" (
  was: Wording,
  now: Wording,
) {
  number = each(321, 3000, 12345, 123_456_789)
  series = ListedSeries { id: "ke", assembly: :engine, name: "Kestrel", prefix: "KE" }
  marking = Marking { assembly: :engine, stamp: stamp("ke", number), series }
  (before, after) = (was.tally(number), now.tally(number))
  if after.0 > before.0 or after.1 > before.1 {
    expect check(marking, "her", was.written(number), now.written(number)) fails e
      and e.message.contains("That quotes")
  } else {
    check(marking, "her", was.written(number), now.written(number))
  }
}
