// The list of parts, where experts add, rename and remove them.
import calls
import editing { Draft }
import extra/data_table
import widgets/dialog { Dialog }
import ../../src/account
import ../../src/parts { ListedPart, NewPart }
import ./layout { Field, FormButtons, Shell }
import ./wording
import ./writing_fields { TopicField }

view PartsScreen() at "/parts" in Shell {
  live all = await Server.parts.list()
  live me = await Server.account.me()
  live columns = part_columns(@me.role is :expert)
  live table = data_table.table(@all, it => it.id, @columns)
  var is_adding = false
  var renaming_id: Text? = none

  <title>"Parts"</title>
  <header>
    <hgroup>
      <h1>"Parts"</h1>
      <p>"What the answers on each topic are filed under."</p>
    </hgroup>
    if @me.role is :expert {
      <button class="primary" on.click={@is_adding = true}>"Add a part"</button>
    }
  </header>
  <data_table.DataTable table={@table} label="Parts" empty="The experts haven't added a part yet.">
    view cell(listed, field) {
      match field {
        "name" => "{listed.name}"
        "topic" => "{listed.topic.label}"
        else => <PartButtons listed={listed} on.rename={@renaming_id = listed.id}/>
      }
    }
  </data_table.DataTable>

  if @is_adding { <NewPartDialog on.close={@is_adding = false}/> }
  if @all.first_where(it => it.id == @renaming_id) is some(listed) {
    <RenameDialog listed={listed} on.close={@renaming_id = none}/>
  }
}

fn part_columns(may_change: Bool) -> List<data_table.Column> {
  var columns: List<data_table.Column> = [
    data_table.column("name", "Part", cell_class: "wrap"),
    data_table.column("topic", "Topic", options: wording.topic_options()),
  ]

  if may_change {
    columns.push(data_table.actions_column("Changes", width: 200))
  }

  columns
}

view PartButtons(listed: ListedPart, on.rename) {
  live decision = calls.deciding_on(listed)
  live name = wording.part_in_full(listed)

  action remove() {
    skip if running

    if await dialog.confirm("Remove {@name}?", accept: "Remove it", is_destructive: true) {
      await Server.parts.remove(@decision.seen)
    }
  }

  <button class="ghost small" aria-label="Rename {@name}" on.click={on.rename()}>"Rename"</button>
  <button class="ghost small" aria-label="Remove {@name}" on.click={remove()}>"Remove"</button>
}

view NewPartDialog(on.close) {
  var draft = Draft<NewPart>.blank()

  <Dialog aria-label="Add a part" on.close={on.close()}>
    <form
      edits={edit @draft}
      key={1}
      on.submit={
        _ = await Server.parts.add(form)
        on.close()
      }
    >
      <h2>"Add a part"</h2>
      <TopicField topic={edit @draft.topic}/>
      <Field label="Name" placeholder="Coil" value={edit @draft.name} required/>
      <FormButtons accept="Add" on.cancel={on.close()}/>
    </form>
  </Dialog>
}

view RenameDialog(listed: ListedPart, on.close) {
  var draft = Draft.of(listed.name)

  <Dialog aria-label="Rename a part" on.close={on.close()}>
    <form
      edits={edit @draft}
      key={listed.id}
      on.submit={
        await Server.parts.rename(listed.id, form)
        on.close()
      }
    >
      <h2>"Rename a part"</h2>
      <Field label="Name" value={edit @draft} required/>
      <FormButtons accept="Save" on.cancel={on.close()}/>
    </form>
  </Dialog>
}
