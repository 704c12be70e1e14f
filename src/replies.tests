import sim
import tasks
import test_tabs { BrowserTab, css }
import extra/data_table
import server/scenarios { becomes_true, kill, start, wait }
import ./account { signed_in }
import ./club { Club, fill_in_answer, new_club, stamp, writing }
import ./library
import ./main { play }
import ./notices { mail_after }
import ./offers
import ./people { id_of, invited }
import ./swaps { NewSwap }
import ./threads
import ./feedback

test "the server refuses to send an answer that it wouldn't offer, and says why" with scenarios {
  play(() => {
    club = new_club()
    id = club.ask("Misfire")
    for (series_id, first, why) in [
      (copy club.series.ke, 12346, "The engine number is outside its range."),
      (copy club.series.me, 0, "The engine is from another series."),
      (copy club.series.ba, 0, "The axle's series or number is unknown."),
    ] {
      expect club.eve.send(club.replying(id, writing("New", series_id, first, none))) fails e
        and e.message.ends_with(why)
      expect club.send(id, club.write("Old", series_id, first, none)) fails e
        and e.message.ends_with(why)
    }

    expect club.eve.send(Server.library.search(data_table.Query { search: "New" })).total == 0
    withdrawn = club.write("Withdrawn", club.series.ke, 0, none)
    club.withdraw(withdrawn)
    expect club.send(id, withdrawn) fails e and e.message == "That answer has been withdrawn."
    expect club.status_of(id) is :waiting
  })
}

test "an answer isn't sent if it was revised unseen, or the question has closed" with scenarios {
  play(() => {
    club = new_club()
    (id, answer) = (club.ask("Misfire"), club.write("Coil", club.series.ke, 0, none))
    behind = club.seen_answer(answer)
    club.revise_range(answer, 1, none)
    expect club.eve.send(Server.replies.send(id, behind)) fails e and e.code == "changed_elsewhere"
    club.close(id)
    expect club.send(id, answer) fails e and e.message.contains("has been closed")
  })
}

test "only an expert sends an answer, and not to their own question" with scenarios {
  play(() => {
    club = new_club()
    (id, answer) = (club.ask("Misfire"), club.write("Coil", club.series.ke, 0, none))
    sending = Server.replies.send(id, club.seen_answer(answer))
    admin = signed_in("admin")
    for outsider in [copy club.ann, copy admin] {
      expect outsider.send(sending) fails e and e.kind is :forbidden
    }

    admin.send(Server.people.set_role(id_of(admin, "ann"), :expert))
    expect club.ann.send(sending) fails e and e.message.contains("Another expert")
  })
}

// Each seed runs the tasks in other orders. Without one, a scene only gets about ten.
test "of two experts who send the same answer at once, one is told that it's been sent" (
  _order: sim.Seed,
) with scenarios {
  play(() => {
    club = new_club()
    experts = [copy club.eve, invited("fay", :expert).0]
    (id, answer) = (club.ask("Misfire"), club.write("Coil", club.series.ke, 0, none))
    sending = Server.replies.send(id, club.seen_answer(answer))
    simulate(only: [], () => {
      replies = tasks.map_index(2, i => experts[i].post_call(sending))
      expect replies.count(reply => reply.contains("already been sent")) == 1
      expect club.ann.send(Server.threads.one(id)).entries.size == 1
      expect club.status_of(id) is :replied
      expect club.eve.send(Server.offers.for_question(id)).fitting.is_empty()
    })
  })
}

test "a new answer is saved and sent once, even if the server crashes or its disk fails"
    with scenarios {
  play(() => {
    club = new_club()
    id = club.ask("Misfire")
    same_call = club.eve.with_header("idempotency-key", "first-answer")
    sending = club.replying(id, writing("Coil", club.series.ke, 0, none))
    _ = simulate(() => same_call.post_call(sending))
    same_call.send(sending)
    expect club.ann.send(Server.threads.one(id)).entries.size == 1
    expect club.ann.send(Server.library.search(data_table.Query {})).total == 1
  })
}

test "if a swap, a close and an answer race, nothing is sent after either of the others" (
  _order: sim.Seed,
) with scenarios {
  play(() => {
    club = new_club()
    (id, answer) = (club.ask("Misfire"), club.write("Coil", club.series.ke, 0, none))
    sending = Server.replies.send(id, club.seen_answer(answer))
    closing = Server.questions.close(club.seen_question(id))
    swapping = Server.swaps.record(club.seen_tourer(), :engine, NewSwap {})
    simulate(only: [], () => {
      replies = tasks.map_index(3, i => match i {
        0 => club.eve.post_call(sending)
        1 => club.ann.post_call(closing)
        else => club.ann.post_call(swapping)
      })

      position =
        club.ann.send(Server.threads.one(id)).entries.find_where(it => it.content is :answer(_))
      expect position == if replies[0].status() == 200 { some(0) } else { none }
      expect replies.all(reply => reply.status() < 500) and replies[2].status() == 200
    })
  })
}

test "the library and a question's thread are still there after a restart" with scenarios {
  play(() => {
    club = new_club()
    (id, answer) = (club.ask("Misfire"), club.write("Coil", club.series.ke, 0, none))
    club.send(id, answer)
    club.report(id, answer)
    thread = club.ann.send(Server.threads.one(id))
    kill()
    start([])
    expect club.ann.send(Server.threads.one(id)) == thread and thread.entries.size == 2
    expect club.eve.send(Server.offers.for_question(club.ask("Again"))).fitting[0].was_reported
  })
}

// ## Writing while the asker adds more

const why_stopped = "ann has added to the question since you began, so nothing was sent. Read what they added, and then send again."

fn typed_in(tab: BrowserTab) -> List<Text> {
  ["Topic", "Summary", "Advice", "Assembly and series", "First number"].map(it => tab.value(it))
}

fn sent_count(club: Club, id: Str) -> Int {
  club.ann.send(Server.threads.one(id)).entries.count(it => it.content is :answer(_))
}

test "a new answer is stopped once if the asker adds a message while it's being written"
    with scenarios, test_tabs {
  play(() => {
    club = new_club()
    id = club.ask("Misfire")
    club.ann.send(Server.questions.say(id, "Only when hot"))
    tab = club.eve.open_tab("/questions/{id}/answer")
    expect tab.is_visible("Only when hot")
    fill_in_answer(tab)
    typed = typed_in(tab)
    club.ann.send(Server.questions.say(id, "It now has electronic ignition"))
    expect becomes_true(15s, () => tab.is_visible("It now has electronic ignition"))

    expect mail_after(() => tab.click("Send the answer")) == ""
    expect tab.texts(css(".form-error")) == [why_stopped] and typed_in(tab) == typed
    expect club.library_size() == 0 and club.waiting().map(it => copy it.id) == [id]

    expect mail_after(() => tab.click("Send the answer")).contains("An expert has replied")
    expect sent_count(club, id) == 1 and club.library_size() == 1 and club.waiting().is_empty()
  })
}

test "it isn't stopped by what the asker added before the screen was opened"
    with scenarios, test_tabs {
  play(() => {
    club = new_club()
    id = club.ask("Misfire")
    club.ann.send(Server.questions.say(id, "Only when hot"))
    tab = club.eve.open_tab("/questions/{id}/answer")
    fill_in_answer(tab)
    tab.click("Send the answer")
    expect sent_count(club, id) == 1
  })
}

test "a double click doesn't count as the next try" with scenarios, test_tabs {
  play(() => {
    club = new_club()
    id = club.ask("Misfire")
    tab = club.eve.open_tab("/questions/{id}/answer")
    fill_in_answer(tab)
    club.ann.send(Server.questions.say(id, "Only when hot"))
    wait(each(0s, 30s))
    tab.double_click("Send the answer")
    expect tab.texts(css(".form-error")) == [why_stopped] and sent_count(club, id) == 0
  })
}

test "only adding it to the library isn't stopped" with scenarios, test_tabs {
  play(() => {
    club = new_club()
    id = club.ask("Misfire")
    tab = club.eve.open_tab("/questions/{id}/answer")
    fill_in_answer(tab)
    tab.type("First number", "20000")
    club.ann.send(Server.questions.say(id, "Only when hot"))
    wait(each(0s, 30s))
    tab.click("Only add it to the library")
    expect club.library_size() == 1 and club.status_of(id) is :waiting
  })
}

test "nor is an earlier answer or a plain message that crosses with the asker's"
    with scenarios, test_tabs {
  play(() => {
    club = new_club()
    id = club.ask("Misfire")
    _ = club.write("A", club.series.ke, 10000, 15999)
    tab = club.eve.open_tab("/questions/{id}")
    is_answer = each(true, false)
    if not is_answer { tab.type("Message to ann", "Try the coil.") }
    tab.set_network(:late_request(2s))
    club.ann.send(Server.questions.say(id, "It now has electronic ignition"))
    expect not tab.is_visible("It now has electronic ignition")
    tab.click(if is_answer { "Send A" } else { "Send message" })
    wait(10s)
    expect club.ann.send(Server.threads.one(id)).entries.map(it => it.is_askers) == [true, false]
    expect sent_count(club, id) == if is_answer { 1 } else { 0 }
    expect club.waiting().is_empty()
  })
}

// Eve's screen may or may not have heard of a change before she next presses Send.
type Step =
  | asker_writes
  | asker_reports
  | asker_renumbers
  | another_expert_writes
  | time_passes(is_long: Bool)
  | reload
  | range_is_retyped
  | send(quotes_number: Bool)

type Steps = List<Step> where it.size <= 8

test "sending stops just if the asker has added words since the screen opened or last stopped" (
  steps: Steps,
) with scenarios, test_tabs {
  set_time_limit(5m)
  play(() => {
    club = new_club()
    (id, fay) = (club.ask("Misfire"), invited("fay", :expert).0)
    tab = club.eve.open_tab("/questions/{id}/answer")
    fill_in_answer(tab)
    var said: List<Text> = ["Why?"], is_news = false
    for i, step in steps + [Step.send(false), :send(false)] {
      words: Text = "Words {i}"
      match step {
        :asker_writes => club.ann.send(Server.questions.say(id, words))
        :asker_reports => {
          earlier = club.write("Coil", club.series.ke, 0, none)
          club.send(id, earlier)
          club.ann.send(Server.feedback.report(id, club.seen_answer(earlier), words))
        }
        :asker_renumbers => club.swap(:axle, stamp(club.series.ba, i))
        :another_expert_writes => fay.send(Server.questions.say(id, words))
        :time_passes(is_long) => wait(if is_long { 11m } else { 20s })
        :reload => {
          tab.reload()
          fill_in_answer(tab)
          is_news = false
        }
        :range_is_retyped => for first in ["20000", "1"] { tab.type("First number", first) }
        :send(quotes_number) => {
          tab.type("Advice", if quotes_number { "Just for KE 12345." } else { "Set the points." })
          typed = typed_in(tab)
          was = (club.library_size(), sent_count(club, id))
          was_shown = said.all(it => tab.is_visible(it))
          tab.click("Send the answer")
          now = (club.library_size(), sent_count(club, id))
          if not is_news and not quotes_number {
            expect was_shown and now == (was.0 + 1, was.1 + 1)
            return
          }

          expect now == was and typed_in(tab) == typed and said.all(it => tab.is_visible(it))
          expect (tab.texts(css(".form-error")) == [why_stopped]) == is_news
          is_news = false
        }
      }

      if step is :asker_writes | :asker_reports {
        said.push(words)
        is_news = true
      }
    }
  })
}

test "a message that comes while Send is on its way stops it, and one that comes later stops the next"
    with scenarios, test_tabs {
  play(() => {
    club = new_club()
    id = club.ask("Misfire")
    tab = club.eve.open_tab("/questions/{id}/answer")
    fill_in_answer(tab)

    // The first try is refused for quoting her number, and its reply is slow.
    tab.type("Advice", "Just for KE 12345.")
    tab.set_network(each(:late_request(8s), :late_reply(8s), :lost_reply(2)))
    tab.click("Send the answer")
    club.ann.send(Server.questions.say(id, "Only when hot"))
    wait(1m)
    tab.set_network(:ok)
    was_told = tab.texts(css(".form-error")) == [why_stopped]
    tab.type("Advice", "Set the points.")
    if not was_told {
      tab.click("Send the answer")
      expect tab.texts(css(".form-error")) == [why_stopped]
    }

    expect sent_count(club, id) == 0 and tab.is_visible("Only when hot")
    tab.click("Send the answer")
    expect sent_count(club, id) == 1
  })
}

test "a message stops it even if it comes with the change of number that lets it be sent"
    with scenarios, test_tabs {
  play(() => {
    club = new_club()
    id = club.ask("Misfire")
    tab = club.eve.open_tab("/questions/{id}/answer")
    fill_in_answer(tab)
    tab.type("First number", "20000")
    wait(30s)
    if each(true, false) { tab.reload() }
    expect tab.is_visible("Only add it to the library")
    tab.set_network(:offline)
    club.swap_engine(stamp(club.series.ke, 20001))
    club.ann.send(Server.questions.say(id, "It has another engine"))
    tab.set_network(:ok)
    expect becomes_true(2m, () => tab.is_visible("Send the answer"))
    tab.click("Send the answer")
    expect tab.texts(css(".form-error")) == [why_stopped] and sent_count(club, id) == 0
  })
}

test "if a message and a new answer race, the answer is only sent if it comes first" (
  _order: sim.Seed,
) with scenarios {
  play(() => {
    club = new_club()
    id = club.ask("Misfire")
    sending = club.replying(id, writing("Coil", club.series.ke, 0, none))
    simulate(only: [], () => {
      statuses = tasks.map_index(2, i => match i {
        0 => club.eve.post_call(sending).status()
        else => club.ann.post_call(Server.questions.say(id, "Only when hot")).status()
      })

      entries = club.ann.send(Server.threads.one(id)).entries
      is_sent = entries[0].content is :answer(_)
      expect statuses == [if is_sent { 200 } else { 400 }, 200] and club.status_of(id) is :waiting
      expect (entries.size, club.library_size()) == if is_sent { (2, 1) } else { (1, 0) }
    })
  })
}
