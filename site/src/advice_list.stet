// The library's answers that fit one car, and whether one answer fits each of a member's cars.
import ../../share/serials { Assembly }
import ../../src/advice { Verdict }
import ../../src/offers { Offer, Offers }
import ./answer_pieces { Byline, HoldsFor }
import ./offer_headings { UnderHeadings }
import ./wording

pub view AdviceList(found: Offers) {
  <div class="advice">
    <UnderHeadings fitting={found.fitting} item={FoldedAnswer}/>
  </div>
  for held in found.held_back {
    <p class="alert warning">
      "{held.count.with_noun("more answer", "more answers")} might fit, but the {held.assembly.name}'s series and number have to be known first."
    </p>
  }
}

view FoldedAnswer(offer: Offer) {
  live writing = offer.answer.writing

  <details>
    <summary>
      <span>
        <strong>{@writing.title}</strong>
        if offer.is_flagged {
          " " <span class="badge warning">"Overlaps another answer"</span>
        }
        if offer.was_reported {
          " " <span class="badge danger">"Reported as not fitting"</span>
        }
      </span>
    </summary>
    <div class="stack">
      <HoldsFor series={offer.answer.series} range={@writing.range}/>
      <p class="prose">{@writing.body}</p>
      if offer.is_flagged {
        <p class="alert warning">
          "Another answer could fit the same car as this one, and no expert has compared them yet."
        </p>
      }
      <div class="row">
        <Byline answer={offer.answer}/>
        <a class="end" href="/answers/{offer.answer.id}">"See it in the library"</a>
      </div>
    </div>
  </details>
}

pub view Verdicts(verdicts: List<Verdict>, assembly: Assembly) {
  <h2>"Is it right for you?"</h2>
  <ul class="list verdicts">
    for verdict in verdicts {
      <li>
        <div>
          <a href="/cars/{verdict.car_id}">{wording.car_with_nickname(verdict.car)}</a>
          <small>{verdict.fit.reason(assembly)}</small>
        </div>
        match verdict.fit {
          :fits => <span class="badge success">"Fits"</span>
          :unknown => <span class="badge warning">"Can't tell"</span>
          :other_series | :out_of_range => <span class="badge danger">"Doesn't fit"</span>
        }
      </li>
    }
  </ul>
}
