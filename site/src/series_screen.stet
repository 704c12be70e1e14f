// The list of number series, where experts add and rename them.
import editing { Draft }
import extra/data_table
import widgets/dialog { Dialog }
import ../../share/serials { Assembly }
import ../../src/account
import ../../src/series { ListedSeries, Naming }
import ./layout { FormButtons, Field, Shell }

view SeriesScreen() at "/series" in Shell {
  live all = await Server.series.list()
  live me = await Server.account.me()
  live columns = series_columns(@me.role is :expert)
  live table = data_table.table(@all, series => series.id, @columns)
  var is_adding = false
  var renaming_id: Text? = none

  <title>"Number series"</title>
  <header>
    <hgroup>
      <h1>"Number series"</h1>
      <p>
        "Each run of numbers that the factory stamped. A number only matches advice in its own series."
      </p>
    </hgroup>
    if @me.role is :expert {
      <button class="primary" on.click={@is_adding = true}>"Add a series"</button>
    }
  </header>
  <data_table.DataTable
    table={@table}
    label="Number series"
    empty="The experts haven't added a series yet."
  >
    view cell(series, field) {
      match field {
        "name" => "{series.name}"
        "assembly" => "{series.assembly.label}"
        "prefix" => if series.prefix.is_blank() {
          <span class="muted">"None"</span>
        } else {
          <span class="serial">{series.prefix}</span>
        }
        else => <button
          class="ghost small"
          aria-label="Rename {series.name} {series.assembly.name}"
          on.click={@renaming_id = series.id}
        >
          "Rename"
        </button>
      }
    }
  </data_table.DataTable>

  if @is_adding { <NewSeriesDialog on.close={@is_adding = false}/> }
  if @all.first_where(series => series.id == @renaming_id) is some(series) {
    <RenameDialog series={series} on.close={@renaming_id = none}/>
  }
}

fn series_columns(may_rename: Bool) -> List<data_table.Column> {
  assemblies = Assembly.all.map(it => data_table.FilterOption { value: it.name, label: it.label })
  var columns: List<data_table.Column> = [
    data_table.column("name", "Series"),
    data_table.column("assembly", "Stamped on", options: assemblies),
    data_table.column("prefix", "Begins with"),
  ]

  if may_rename {
    columns.push(data_table.actions_column("Changes", width: 110))
  }

  columns
}

view NewSeriesDialog(on.close) {
  var draft = Draft<Naming>.blank()

  <Dialog aria-label="Add a series" on.close={on.close()}>
    <form
      edits={edit @draft}
      key={1}
      on.submit={
        _ = await Server.series.add(form)
        on.close()
      }
    >
      <h2>"Add a series"</h2>
      <div>
        <label>
          "Assembly"
          <select name="assembly" required>
            <option value="">"Choose one"</option>
            for assembly in Assembly.all key assembly {
              <option value={assembly}>{assembly.label}</option>
            }
          </select>
        </label>
      </div>
      <NamingFields naming={edit @draft}/>
      <FormButtons accept="Add" on.cancel={on.close()}/>
    </form>
  </Dialog>
}

view RenameDialog(series: ListedSeries, on.close) {
  var draft = Draft.of(Naming { name: series.name, prefix: series.prefix })

  <Dialog aria-label="Rename a series" on.close={on.close()}>
    <form
      edits={edit @draft}
      key={series.id}
      on.submit={
        await Server.series.rename(series.id, form)
        on.close()
      }
    >
      <h2>"Rename a series"</h2>
      <NamingFields naming={edit @draft}/>
      <FormButtons accept="Save" on.cancel={on.close()}/>
    </form>
  </Dialog>
}

view NamingFields(edit naming: Draft<Naming>) {
  <Field
    label="Name"
    hint="The model or type that it was made for."
    value={edit @naming.name}
    required
  />
  <Field
    label="Prefix"
    hint="What's stamped before the number, if anything."
    value={edit @naming.prefix}
  />
}
