// The fields of an answer, for a new one or a revision.
import editing { Draft }
import ../../share/no_part
import ../../share/serials { Assembly }
import ../../share/topics { Topic }
import ../../src/answers { Writing }
import ../../src/parts { ListedPart }
import ../../src/series { ListedSeries }
import ./layout { Field }
import ./overlap_warning { OverlapWarning }
import ./placement { Placement }
import ./range_chart { RangeChart }
import ./wording

pub view TopicField(edit topic: Draft<Topic>, ...select) {
  <div>
    <label>
      "Topic"
      <select value={edit @topic} required ...>
        <option value="">"Choose a topic"</option>
        for choice in Topic.all key choice { <option value={choice}>{choice.label}</option> }
      </select>
    </label>
  </div>
}

// `answer_id` is none for a new answer.
pub view WritingFields(
  answer_id: Text? = none,
  all_series: List<ListedSeries>,
  all_parts: List<ListedPart>,
  edit writing: Draft<Writing>,
) {
  <SubjectFields all_parts={all_parts} writing={edit @writing}/>
  <AdviceFields writing={edit @writing}/>
  <ScopeFields all_series={all_series} writing={edit @writing}/>
  if placement_of(answer_id, all_series, @writing) is some(own) {
    <OverlapWarning own={own}/>
    <RangeChart own={own}/>
  }
}

// Returns none until the topic, the series and the range have been given.
fn placement_of(
  answer_id: Text?,
  all_series: [ListedSeries],
  writing: Draft<Writing>,
) -> Placement? {
  Placement {
    answer_id,
    topic: try writing.topic.value(),
    part_id: writing.part_id.value(),
    series: try all_series.first_where(it => it.id == writing.series_id.text()),
    range: try writing.range.value(),
  }
}

view SubjectFields(all_parts: List<ListedPart>, edit writing: Draft<Writing>) {
  live offered = all_parts.filter(it => it.topic == @writing.topic.value())
  live chosen_id = @writing.part_id.text()

  <div class="fields">
    <TopicField topic={edit @writing.topic} on.change={@writing.part_id.set(none)}/>
    <div>
      <label>
        "Part"
        <select class="part-choice" value={edit @writing.part_id}>
          <option value="">{no_part.label}</option>
          for choice in @offered { <option value={choice.id}>{choice.name}</option> }

          // Another expert's change can leave the form with a part that the server will refuse.
          if not @chosen_id.is_empty() and not @offered.any(it => it.id == @chosen_id) {
            <option value={@chosen_id}>
              {
                all_parts.first_where(it => it.id == @chosen_id).map(it => wording.part_in_full(it))
                  else "A part that has been removed"
              }
            </option>
          }
        </select>
      </label>
    </div>
  </div>
}

view AdviceFields(edit writing: Draft<Writing>) {
  <Field
    label="Summary"
    placeholder="Points gap for the early distributor"
    value={edit @writing.title}
    required
  />
  <div>
    <label>
      "Advice"
      <textarea aria-label="Advice" rows="7" value={edit @writing.body} required></textarea>
      <small>
        "Every member can read this, so leave out anyone's name and their car's numbers."
      </small>
    </label>
  </div>
}

view ScopeFields(all_series: List<ListedSeries>, edit writing: Draft<Writing>) {
  <h2>"Which cars does it hold for?"</h2>
  if all_series.is_empty() {
    <p class="alert warning">
      <span>"There are no number series yet. " <a href="/series">"Add one first."</a></span>
    </p>
  }
  <div class="fields">
    <div>
      <label>
        "Assembly and series"
        <select value={edit @writing.series_id} required>
          <option value="">"Choose one"</option>
          for assembly in Assembly.all key assembly {
            <optgroup label={assembly.label}>
              for series in all_series if series.assembly == assembly {
                <option value={series.id}>{wording.series_in_full(series)}</option>
              }
            </optgroup>
          }
        </select>
      </label>
    </div>
    <Field label="First number" inputmode="numeric" value={edit @writing.range.first} required/>
    <Field
      label="Last number"
      inputmode="numeric"
      placeholder="Blank if it never changed"
      value={edit @writing.range.last}
    />
  </div>
}
