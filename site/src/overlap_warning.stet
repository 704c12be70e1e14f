// Tells an expert who is still typing a range which answers it would overlap.
import locale
import ../../share/matching
import ../../src/library
import ./placement { Placement }

pub view OverlapWarning(own: Placement) {
  live shelf = Server.library.shelf(own.topic)
  live scope = own.scope()
  live titles = (@shelf else [])
    .filter(spine => {
      spine.id != own.answer_id
        and matching.overlap(@scope, own.part_id, spine.scope, spine.part_id)
    })
    .map(spine => "“{spine.title}”")

  if not @titles.is_empty() {
    <p class="alert warning" role="status">
      "This overlaps {locale.list(@titles)}. You can still save it, and it will be flagged for review"
      if own.answer_id is none {
        "."
      } else {
        ", unless an expert has said that both are right as they're worded."
      }
    </p>
  }
}
