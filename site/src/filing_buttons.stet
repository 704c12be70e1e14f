// How an expert ticks answers in the library, and files them together. The table's own selection
// won't do, since it drops a row that leaves the page. One that another expert had just filed could
// then go unnoticed, and the rest be filed without it.
import calls { Seen }
import extra/data_table/selection { Selection }
import widgets/dialog { Dialog }
import widgets/toasts
import ../../share/no_part
import ../../src/filing { Tick }
import ../../src/library { LibraryRow }
import ../../src/parts { ListedPart }
import ./layout { FormButtons }
import ./wording

fn with_ids(rows: [LibraryRow]) -> List<(Text, LibraryRow)> {
  rows.map(row => (copy row.id, copy row))
}

pub view TickBox(row: LibraryRow, edit ticks: Selection<LibraryRow>) {
  <input
    type="checkbox"
    aria-label="Tick {row.title}"
    checked={@ticks.picked.has(row.id)}
    on.change={@ticks.set(with_ids([row]), checked)}
  />
}

// `rows` are those on the page that's showing.
pub view FilingButtons(
  rows: List<LibraryRow>,
  all_parts: List<ListedPart>,
  edit ticks: Selection<LibraryRow>,
) {
  // A row that's already ticked has to stay as it was then.
  live unticked = rows.filter(row => not @ticks.picked.has(row.id))
  live count = @ticks.picked.size
  var is_filing = false

  <div class="row">
    <button
      class="small"
      disabled={@unticked.is_empty()}
      on.click={@ticks.set(with_ids(@unticked), true)}
    >
      "Tick this page"
    </button>
    <button class="small" disabled={@count == 0} on.click={@ticks = selection.empty()}>
      "Untick all"
    </button>
    <button
      class="small"
      class.primary={@count > 0}
      disabled={@count == 0}
      on.click={@is_filing = true}
    >
      if @count == 0 {
        "File ticked answers"
      } else {
        "File {@count.with_noun("answer", "answers")}"
      }
    </button>
  </div>
  if @is_filing {
    <FilingDialog all_parts={all_parts} ticks={edit @ticks} on.close={@is_filing = false}/>
  }
}

view FilingDialog(all_parts: List<ListedPart>, edit ticks: Selection<LibraryRow>, on.close) {
  live rows = @ticks.picked.values()
  live offered = all_parts.filter(it => @rows.any(row => row.topic == it.topic))

  // allow(unchecked-edit): Each row is as it was when it was ticked.
  live seen =
    Seen.of(@rows.map(row => Tick { id: row.id, revision: row.revision, part_id: row.part?.id }))
  var choice = ""

  <Dialog aria-label="File answers" on.close={on.close()}>
    <form
      on.submit={
        await Server.filing.file(
          @seen,
          if @choice == no_part.choice { none } else { some(@choice) },
        )
        toasts.show("Filed {@rows.size.with_noun("answer", "answers")}.")
        @ticks = selection.empty()
        await on.close()
      }
    >
      <h2>"File {@rows.size.with_noun("answer", "answers")}"</h2>
      <ul class="list ticked">
        for row in @rows key row.id {
          <li>
            <div>
              {row.title}
              <small>"{row.topic.label}: {row.part?.name else no_part.label}"</small>
            </div>
            <button
              type="button"
              class="ghost small"
              aria-label="Untick {row.title}"
              on.click={
                @ticks.set(with_ids([row]), false)
                if @ticks.picked.is_empty() { on.close() }
              }
            >
              "Untick"
            </button>
          </li>
        }
      </ul>
      <div>
        <label>
          "File under"
          <select value={edit @choice} required>
            <option value="">"Choose one"</option>
            for option in wording.part_options(@offered) key option.value {
              <option value={option.value}>{option.label}</option>
            }
          </select>
        </label>
      </div>
      <FormButtons accept="File" on.cancel={on.close()}/>
    </form>
  </Dialog>
}
