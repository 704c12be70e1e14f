import calls { Edit }
import test_tabs { css }
import server/members
import server/rules
import server/saved_state
import server/scenarios { becomes_true, kill, run_command, start, wait }
import ./account { joined, signed_in }
import ./club { fill_in_answer, new_club, stamp }
import ./main { play, play_beside }
import ./people { id_of, invited }
import ./questions
import ./state { database }
import ./threads

test "the desk lists the longest wait first, with how many answers fit" with scenarios, test_tabs {
  play(() => {
    club = new_club()
    coil = club.write("Coil", club.series.ke, 0, none)
    _ = club.write("Plugs", club.series.kc, 0, none)
    _ = club.write("Too early", club.series.ke, 0, 100)
    (misfire, leak) = (club.ask("Misfire"), club.ask("Leak", topic: :fuel))
    club.send(club.ask("No spark"), coil)
    club.close(club.ask("Never mind"))
    wait(1m)
    club.close(club.ask("Fixed it"))
    club.ann.send(Server.questions.say(misfire, "It's worse when hot."))

    tab = club.eve.open_tab("/desk")
    expect tab.texts(css("tbody a")) == ["Misfire", "Leak"]
    expect tab.texts(css("tbody .badge")) == ["2", "0"]
    expect tab.texts(css(".shell > header nav a"))
      == ["Garage", "Desk 2", "Review 1", "Library", "Club cars"]
    tab.click("With the member")
    expect tab.texts(css("tbody a")) == ["No spark"] and tab.texts(css("tbody .badge")) == ["1"]
    tab.click("Closed")
    expect tab.texts(css("tbody a")) == ["Fixed it", "Never mind"]

    member = club.ann.open_tab("/questions/{leak}")
    expect member.texts(css(".shell > header nav a")) == ["Garage 1", "Library", "Club cars"]
    expect member.count(css(".suggestions")) == 0
    member.visit("/desk")
    expect member.is_visible("Only the club's experts can do that.")
  })
}

test "an expert sends an earlier answer, and the asker is warned when it stops fitting"
    with scenarios, test_tabs {
  play(() => {
    club = new_club()
    coil = club.write("Coil", club.series.ke, 12000, 13000)
    _ = club.write("Magneto", club.series.ke, 1, 12000)
    for title in ["Early axle", "Late axle"] { _ = club.write(title, club.series.ba, 1, none) }
    address = "/questions/{club.ask("Misfire")}"
    (expert, member) = (club.eve.open_tab(address), club.ann.open_tab(address))
    expect expert.texts(css(".suggestions h5")) == ["Coil"]
    expect expert.is_visible("Overlaps another answer")
    expect expert.has_text(
      css(".suggestions .alert"),
      "2 more answers can't be offered while the axle",
    )
    expert.click("Send Coil")
    expect expert.count(css(".suggestions h5")) == 0
    expect becomes_true(15s, () => member.is_visible("All about Coil."))
    expect member.texts(css(".answer .badge")) == ["Fits this car"]

    club.revise_range(coil, 12001, 13000)
    expect becomes_true(15s, () => member.is_visible("Revised since it was sent"))
    club.swap_engine(stamp(club.series.ke, 13001))
    warning = "This no longer matches the car. The engine number is outside its range."
    expect becomes_true(15s, () => member.is_visible(warning))
    expect not member.is_visible("All about Coil.") and not member.is_visible("Fits this car")
    club.withdraw(coil)
    expect becomes_true(15s, () => member.has_text(css(".answer"), "have withdrawn this answer"))
  })
}

test "an answer isn't sent if the engine is swapped while the expert's click is on its way"
    with scenarios, test_tabs {
  play(() => {
    club = new_club()
    _ = club.write("Coil", club.series.ke, 0, none)
    id = club.ask("Misfire")
    expert = club.eve.open_tab("/questions/{id}")
    expert.set_network(:late_request(2s))
    expert.click("Send Coil")
    club.swap_engine(stamp(club.series.me, 500))
    refusal = "That answer can't be sent. The engine is from another series."
    expect becomes_true(10s, () => expert.is_visible(refusal))
    expect club.status_of(id) is :waiting
  })
}

test "a new answer is sent if it fits, and otherwise only goes in the library"
    with scenarios, test_tabs {
  play(() => {
    club = new_club()
    tab = club.eve.open_tab("/questions/{club.ask("Leak", topic: :fuel)}")
    tab.click("Write a new answer")
    fill_in_answer(tab, first: "12346")
    expect tab.has_text(css(".unsendable"), "The engine number is outside its range.")
    tab.click("Only add it to the library")
    expect tab.texts(css(".deed")) == ["ann asked"]

    tab.click("Write a new answer")
    fill_in_answer(tab, series: "Kestrel chassis (KC)", first: "4000")
    tab.click("Send the answer")
    expect tab.texts(css(".timeline .holds-for")) == ["Kestrel chassis KC 4000 onward"]
    tab.visit("/answers?filter=topic:fuel")
    expect tab.count(css("tbody a")) == 2
  })
}

test "an expert moves a question to another topic, and is offered that topic's answers"
    with scenarios, test_tabs {
  play(() => {
    club = new_club()
    _ = club.write("Coil", club.series.ke, 0, none)
    _ = club.write("Jets", club.series.ke, 0, none, topic: :fuel)
    id = club.ask("Misfire")
    tab = club.eve.open_tab("/questions/{id}")
    tab.type("Topic", "Fuel system")
    tab.click("Move it to this topic")
    expect tab.texts(css(".suggestions h5")) == ["Jets"] and club.status_of(id) is :waiting
    expect tab.texts(css(".deed")) == ["ann asked", "eve moved the question to Fuel system"]

    moving = Server.questions.move(id, Edit.of(:fuel, :brakes))
    expect club.ann.send(moving) fails e and e.kind is :forbidden
    club.close(id)
    expect club.eve.send(moving) fails e and e.message.contains("has been closed")
  })
}

test "a disabled member's question leaves the waiting list, and gets its place back when they're enabled"
    with scenarios, test_tabs {
  play(() => {
    (club, admin) = (new_club(), signed_in("admin"))
    (id, coil) = club.ask_and_answer()
    club.report(id, coil)
    _ = club.ask_as(joined("bo"), "No spark")
    admin.send(Server.people.set_disabled(id_of(admin, "ann"), true))

    tab = club.eve.open_tab("/desk")
    expect tab.texts(css("tbody a")) == ["No spark"] and tab.is_visible("Desk 1")
    tab.visit("/review")
    expect tab.texts(css(".reported")) == ["It didn't fit ann's engine, KE 12345"]
    tab.click("Open the question")
    expect tab.texts(css("h1")) == ["Misfire"]

    tab.visit("/desk")
    admin.send(Server.people.set_disabled(id_of(admin, "ann"), false))
    expect becomes_true(1s, () => tab.is_visible("Desk 2"))
    expect tab.texts(css("tbody a")) == ["Misfire", "No spark"]
  })
}

// Disables Ann as an earlier release did, in the accounts alone.
fn disable_ann() -> u8 {
  with saved_state.Store = database.open(state.store_options) {
    database.change(rules.no_caller(), (_, tx) => {
      ann = tx.members.by_name("ann@example.com") else panic("she has joined")
      members.disable(edit tx, ann.id, members.allowed_by_app(), database)
    })

    database.close()
  }

  0
}

test "so does the question of a member whom an earlier release disabled" with scenarios {
  play_beside(
    _ => disable_ann() catch _ { 1 },
    () => {
      club = new_club()
      _ = club.ask("Misfire")
      waiting = club.waiting()
      kill()
      expect run_command("", program: "earlier").exit_code == 0
      start([])
      expect club.waiting().is_empty() and club.eve.send(Server.desk.to_do()).questions == 0

      admin = signed_in("admin")
      admin.send(Server.people.set_disabled(id_of(admin, "ann"), false))
      expect club.waiting() == waiting and waiting.size == 1
    },
  )
}

type Asker = Int where 0 <= it <= 2
type Step = set_disabled(Asker, Bool) | reply(Asker) | withdraw | restart
type Steps = List<Step> where it.size <= 8

// Three members have each asked a question, and the first has been sent an answer.
test "the desk leaves out just the waiting questions of those who are disabled" (steps: Steps)
    with scenarios {
  set_time_limit(3m)
  play(() => {
    (club, admin) = (new_club(), signed_in("admin"))
    askers = ["bo", "cy", "di"].map(name => invited(name))
    ids = askers.map(asker => club.ask_as(asker.0, "Misfire"))
    coil = club.write("Coil", club.series.ke, 0, none)
    club.send(ids[0], coil)
    var disabled = Set<Text>()  // by their question's id
    for step in steps {
      match step {
        :set_disabled(asker, is_disabled) => {
          thread = club.eve.send(Server.threads.one(ids[asker]))
          admin.send(Server.people.set_disabled(askers[asker].1, is_disabled))
          expect club.eve.send(Server.threads.one(ids[asker])) == thread
          if is_disabled { disabled.add(ids[asker]) } else { _ = disabled.swap_remove(ids[asker]) }
        }
        :reply(asker) => club.eve.send(Server.questions.say(ids[asker], "Hot or cold?"))
        :withdraw => club.withdraw(coil)
        :restart => {
          kill()
          start([])
        }
      }

      all = ids.map(id => club.eve.send(Server.threads.one(id)).summary)
      waiting = all.filter(it => it.status is :waiting and not disabled.has(it.id))
      expect club.waiting() == waiting.sorted_by(it => it.since)
      expect club.eve.send(Server.desk.to_do()).questions == waiting.size
      expect club.eve.send(Server.desk.queue(:replied)).size
        == all.count(it => it.status is :replied)
    }
  })
}
