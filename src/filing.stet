// Filing several answers at once, from the library. It isn't a revision, so nobody is told.
import calls { Seen }
import server/backend { User }
import ./access
import ./answers { SavedAnswer }
import ./parts
import ./roles { Role }
import ./state { Answer, State }

// An answer as it was when an expert ticked it. Withdrawing it since then makes no difference.
pub data Tick { id: Text, revision: Int, part_id: Text? }

const most_at_once = 100

export mutation file(user: User, edit db: State, seen: Seen<List<Tick>>, part_id: Text?) {
  spec before = old db
  claim state.is_only_filed(before, db)
  claim succeeds
    == (user.role == Role.expert.rank() and seen.value.size <= 100 and every tick in seen.value {
      before.answers.row(tick.id) is some(answer)
        and answer.revision == tick.revision
        and answer.part_id == tick.part_id
        and (part_id is none
          or (part_id is some(id) and before.parts.row(id)?.topic == answer.advice.topic))
    })

  claim every id: Text {
    if succeeds and any tick in seen.value { tick.id == id } {
      db.answers.row(id) is some(answer) and answer.part_id == part_id
    } else {
      db.answers.row(id) == before.answers.row(id)
    }
  }

  access.experts_only(user)
  ticks = seen.value
  if ticks.size > most_at_once {
    fail calls.invalid("Up to {most_at_once} answers can be filed together. Untick the rest.")
  }

  ticked = ticks.map(tick => answers.find(db, tick.id))
  seen.check_unchanged(ticked.map(tick_of), message: what_changed(ticks, ticked))
  for done, saved in ticked {
    invariant every i in 0..done { db.may_file_under(part_id, ticked[i].answer.advice.topic) }

    parts.check_choice(db, part_id, saved.answer.advice)
  }

  for saved in ticked { db.answers.put(saved.id, Answer { ..saved.answer, part_id }) }
}

fn tick_of(saved: SavedAnswer) -> Tick {
  Tick { id: saved.id, revision: saved.answer.revision, part_id: saved.answer.part_id }
}

fn what_changed(ticks: [Tick], ticked: [SavedAnswer]) -> Text? {
  for i, saved in ticked {
    if tick_of(saved) == ticks[i] { continue }
    change = if saved.answer.revision == ticks[i].revision {
      "filed differently"
    } else {
      "revised"
    }

    return "“{saved.answer.advice.title}” has been {change} since you ticked it, so nothing was filed. Untick it, and look at it again."
  }

  none
}
