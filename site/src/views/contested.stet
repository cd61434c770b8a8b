// The lots that somebody needed and didn't get.
import ../matcher/terms { dearest_first }
import ../report/report { Report }
import ./lot_summary { LotSummary }
import ./pin_sheet { PinButton }

pub view Contested(report: Report) {
  live lots = dearest_first(report.club()).filter(lot => report.reasons[lot].is_contested())

  <section class="panel contested-panel" aria-label="Contested lots">
    <header>
      <h2>{@lots.size.with_noun("contested lot", "contested lots")}</h2>
      <p class="muted">
        if @lots.is_empty() {
          "Nobody went without a stamp that they could have used."
        } else {
          "Somebody needed each of these and went without. The dearest come first."
        }
      </p>
    </header>
    <ul class="contests">
      for lot in @lots {
        <li>
          <LotSummary report={report} position={lot}>
            <PinButton club={report.club()} lot={report.club().lots[lot]}/>
          </LotSummary>
        </li>
      }
    </ul>
  </section>
}
