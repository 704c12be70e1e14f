// The fields that the forms about a car share.
import editing { Draft }
import ../../share/serials { Assembly, Stamp }
import ../../src/series { ListedSeries }
import ../../src/state { Description }
import ./layout { Field }
import ./wording

pub view DescriptionFields(edit description: Draft<Description>) {
  <div class="fields">
    <Field label="Make and model" value={edit @description.model} required/>
    <Field label="Year" inputmode="numeric" value={edit @description.year}/>
    <Field label="What you call it" value={edit @description.nickname}/>
  </div>
  <label>
    <input type="checkbox" checked={edit @description.is_listed}/>
    <span>
      "List it among the club's cars, with my name and without the last three digits of each number"
    </span>
  </label>
}

pub view StampFields(assembly: Assembly, all_series: List<ListedSeries>, edit stamp: Draft<Stamp>) {
  <div class="fields">
    <div>
      <label>
        "{assembly.label} series"
        <select value={edit @stamp.series_id}>
          <option value="">"Unknown, or not listed"</option>
          for series in all_series if series.assembly == assembly {
            <option value={series.id}>{wording.series_title(series)}</option>
          }
        </select>
      </label>
    </div>
    <Field
      label="{assembly.label} number"
      inputmode="numeric"
      placeholder="Digits only"
      autocomplete="off"
      value={edit @stamp.number}
    />
    <Field
      label="{assembly.label} note"
      placeholder="Any other marks"
      autocomplete="off"
      value={edit @stamp.note}
    />
  </div>
}
