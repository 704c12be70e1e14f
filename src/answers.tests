import sim
import tasks
import server/scenarios
import ./account { signed_in }
import ./club { new_club, writing }
import ./main { play }
import ./people { invited }

test "an answer takes its assembly from its series, which has to exist" with scenarios {
  play(() => {
    club = new_club()
    id = club.write("Shims", club.series.ba, 1, 900)
    expect club.ann.send(Server.answers.one(id)).series.assembly is :axle
    expect club.write("Shims", "", 1, 900) fails e and e.message.contains("Choose the assembly")
  })
}

test "neither a member nor the admin can write, revise or withdraw an answer" with scenarios {
  play(() => {
    club = new_club()
    (id, text) = (club.write("Gap", club.series.ke, 1, 9), writing("Gap", club.series.ke, 1, 9))
    for outsider in [copy club.ann, signed_in("admin")] {
      expect outsider.send(Server.answers.write(text)) fails e and e.kind is :forbidden
      expect outsider.send(Server.answers.revise(id, Edit.of(text, text))) fails e
        and e.kind is :forbidden
      expect outsider.send(Server.answers.set_withdrawn(club.seen_answer(id), true)) fails e
        and e.message == "Only the club's experts can do that."
    }
  })
}

// Each seed runs the tasks in other orders. Without one, a scene only gets about ten.
test "of two experts who revise an answer at once, one is refused" (_order: sim.Seed)
    with scenarios {
  play(() => {
    club = new_club()
    experts = [copy club.eve, invited("fay", :expert).0]
    (id, text) = (club.write("Gap", club.series.ke, 1, 9), writing("Gap", club.series.ke, 1, 9))
    simulate(only: [], () => {
      replies = tasks.map_index(2, i => {
        change = Edit.of(text, writing("Gap {i}", club.series.ke, 1, 9))
        experts[i].post_call(Server.answers.revise(id, change))
      })

      expect replies.count(reply => reply.status() == 200) == 1
      answer = club.ann.send(Server.answers.one(id))
      expect answer.version.revision == 2 and answer.written.name == "eve"
      expect answer.revised?.name == if answer.writing.title == "Gap 0" { "eve" } else { "fay" }
    })
  })
}

test "saving an answer unchanged isn't a revision" with scenarios {
  play(() => {
    club = new_club()
    id = club.write("Gap", club.series.ke, 1, 9)
    club.revise_range(id, 1, 9)
    expect club.ann.send(Server.answers.one(id)).revised is none
  })
}

test "an answer that was revised isn't withdrawn from a screen that's behind" with scenarios {
  play(() => {
    club = new_club()
    id = club.write("Gap", club.series.ke, 1, 9)
    behind = club.seen_answer(id)
    club.revise_range(id, 1, 5)
    expect club.eve.send(Server.answers.set_withdrawn(behind, true)) fails e
      and e.code == "changed_elsewhere"
  })
}
