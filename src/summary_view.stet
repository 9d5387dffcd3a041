// The summary of the whole storm, which follows the last morning's report.
import extra/term_ui as ui
import extra/tui { Style }
import ./advice
import ./app { App }
import ./dialog
import ./dorm { Dorm }
import ./ledger { Ledger }
import ./report_view

const green = Style { color: :green }

pub fn show(edit app: App) {
  dialog.show("The whole storm", () => {
    summary(app.dorm, app.tries.whole_storm.last_try)
    report_view.keys(edit app)
  })
}

fn summary(building: Dorm, last_try: Ledger?) {
  whole_storm = building.whole_storm
  left_alone = report_view.comparison_line("Left alone", advice.untouched)
  report_view.layout(whole_storm, last_try, left_alone, () => {
    verdict = advice.verdict(whole_storm.total().uncomfortable_ticks(), whole_storm.oil())
    ui.text(verdict, style: green)
    if advice.after_storm(whole_storm, building.controls.valves) is some(next_step) {
      ui.text(next_step.sentence(), style: green)
    }
  })
}
