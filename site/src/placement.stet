// Where an answer stands in the library, which is all that its chart and its overlaps go by.
import ../../share/matching { Scope }
import ../../share/serials { Range }
import ../../share/topics { Topic }
import ../../src/series { ListedSeries }

// `answer_id` is none until the answer has been saved.
pub data Placement {
  answer_id: Text?,
  topic: Topic,
  part_id: Text?,
  series: ListedSeries,
  range: Range,
}

pub fn Placement.scope(self) -> Scope {
  Scope { assembly: @series.assembly, series_id: @series.id, range: @range }
}
