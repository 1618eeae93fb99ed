// The reports of the latest rounds.
import widgets/tabs
import ../pantry
import ../rules/report { Report }
import ../words { advice_after, describe_strengths, name_of, title_of }
import ./chart { Chart }

live reports = pantry.contents.reports

// With none chosen, the newest is shown.
var chosen: Size? = none

live shown = @reports.first_where(report => report.round == @chosen) else @reports.last()

task turn_to_each_new_report {
  restart on @reports

  @chosen = none
}

pub fn go_to_newest_report() {
  @chosen = none
  Window.focus("reports")
  Window.scroll_into_view("reports")
}

pub view Reports() {
  if @shown is some(shown) {
    <section id="reports" aria-labelledby="reports-title" tabindex="-1">
      <header>
        <h2 id="reports-title">"Your rounds"</h2>
        <small>"Choose a round to read its report."</small>
      </header>
      <Chart reports={@reports}/>
      <tabs.Tabs
        id="report-tabs"
        aria-label="Rounds"
        items={@reports}
        selected={shown}
        on.select={@chosen = value.round}
      >
        view label(report) { <Figures report={report}/> }
      </tabs.Tabs>
      <tabs.Panel id="report-tabs"><ReportCard report={shown}/></tabs.Panel>
    </section>
  }
}

// Each tab lies under its round's column of the chart.
view Figures(report: Report) {
  <span class="number">
    <span class="word">"Round "</span> "{report.round}" <span class="sr-only">" averaged "</span>
  </span>
  <b class="guided">"{report.average}" <span class="sr-only">" with the guide, "</span></b>
  <span class="freehand">"{report.freehand_average}" <span class="sr-only">" freehand"</span></span>
}

view ReportCard(report: Report) {
  <article class="report">
    <h3>
      "Round {report.round} averaged {report.average}, beside {report.freehand_average} freehand"
    </h3>
    <ul>
      for verdict in report.verdicts {
        <li>
          <b>"{name_of(verdict.part)}: {title_of(verdict.outcome)}"</b>
          <span class="change">{describe_strengths(verdict)}</span>
          <p>{advice_after(verdict.outcome)}</p>
        </li>
      }
    </ul>
  </article>
}
