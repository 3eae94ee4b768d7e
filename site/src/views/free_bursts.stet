import fields
import extra/data_table { column }
import ../rules/bursts { Finding, spike_judged_at }
import ../rules/offer { Cents }
import ../rules/units { Megabits }
import ../state
import ../term_words
import ../verdicts { Judged }
import ../words
import ./controls { OutOfDate }

// `at` is the position among the findings, and `overrun` is the minutes past the term's end. The
// other fields are what the columns sort by.
data Row { at: Int, overrun: Int?, name: Text, thrown_away: Int, lift: Megabits, cost: Cents? }
Row is fields.Fields

pub view FreeBursts() {
  <section class="panel" id="bursts" aria-busy={verdicts.is_out_of_date}>
    <header>
      <hgroup>
        <h2>"Which bursts are free?"</h2>
        <p>"A burst is free if the cheapest {state.sum.noun} would be the same without it."</p>
      </hgroup>
      if verdicts.is_out_of_date { <OutOfDate/> }
    </header>
    if verdicts.latest is some(judged) { <Verdicts judged={judged}/> }
  </section>
}

// All of these figures are of the plan that was judged, which may be from before the last change.
view Verdicts(judged: Judged) {
  live findings = judged.findings
  live term = judged.plan.traffic.term
  live period = term_words.period_of(@term)
  live open_at = @term.place_or_first(state.open_at)
  live month = @term.month(@open_at)
  live rows = List.filled_by(@findings.each.size, at => row_for(judged, at, @open_at))
  live columns = [
    column("name", "Burst"),
    column("thrown_away", "Thrown away in {words.short_month(@month)}"),
    column("lift", "Billed reading in {words.short_month(@month)}"),
    column("cost", @period.cost_heading),
  ]
  live table = data_table.table(@rows, row => "{row.at}", @columns)

  <div class="verdicts">
    <data_table.Table table={@table} label="Bursts">
      view cell(row, field) {
        finding = @findings.each.get(row.at) else return
        tally = finding.tallies.get(@open_at) else return
        match field {
          "name" => {
            "{row.name}"
            if row.overrun is some(minutes) {
              <small class="uncounted warning">{term_words.overrun(minutes, @term)}</small>
            }
          }
          "thrown_away" => "{tally.thrown_away} of {tally.readings.with_commas()} readings"
          "lift" => if row.lift == 0 { "No higher" } else { "{words.rate(row.lift)} higher" }
          else => <Badge finding={finding} runs_on={row.overrun is not none} period={@period.noun}/>
        }
      }
    </data_table.Table>
    <p class="note">{term_words.together(@findings.together, @term, @open_at, state.sum)}</p>
    if @findings.each.any(it => it.verdict is :shared) {
      <p class="note">
        "Removing one burst whose cost is shared saves nothing, since the others keep the {state.sum.noun} up."
      </p>
    }
    if @findings.each.any(it => it.verdict is :free_alone) {
      <p class="note">
        "Removing a burst that's free alone saves nothing now. There are too many other bursts to tell whether it would once some of them were gone."
      </p>
    }
    if @findings.each.any(
      it => it.verdict is :charged and it.tallies.all(tally => tally.thrown_away == tally.readings)
    ) {
      <p class="note">
        "A burst that's all thrown away can still cost money, by using up free readings that other traffic needed."
      </p>
    }
  </div>
}

view Badge(finding: Finding, runs_on: Bool, period: Str) {
  match finding.verdict {
    :absent => <span class="badge">"No traffic"</span>
    :free => <span class="badge success">
      if runs_on { "Free this {period}" } else { "Free" }
    </span>
    :free_alone => <span class="badge">"Free alone"</span>
    :shared => <span class="badge warning">"Shared"</span>
    :charged => <span class="badge danger">
      if finding.effect.cost is some(cost) { "Adds {words.euros(cost)}" } else { "Billed" }
    </span>
  }
}

fn row_for(judged: Judged, at: Size, open_at: Size) -> Row {
  finding = judged.findings.each[at]
  traffic = judged.plan.traffic
  spike = spike_judged_at(traffic, at)
  Row {
    at,
    overrun: spike?.overrun(traffic.term.months()),
    name: spike?.name else "Nightly backup",
    thrown_away: finding.tallies[open_at].thrown_away,
    lift: finding.effect.lifts[open_at],
    cost: finding.effect.cost,
  }
}
