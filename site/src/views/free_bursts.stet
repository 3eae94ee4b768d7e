import fields
import extra/data_table { column }
import ../rules/bursts { Effect, Finding, judge }
import ../rules/offer { Cents }
import ../rules/units { Megabits }
import ../state
import ../words

// `at` is the position among the findings. The other fields are what the columns sort by.
data Row { at: Int, name: Text, thrown_away: Int, lift: Megabits, cost: Cents? }
Row is fields.Fields

pub view FreeBursts() {
  live findings = judge(state.ranked, state.month_traffic.spikes, state.offers)
  live rows = List.filled_by(@findings.each.size, at => row_for(at, @findings.each[at]))
  live columns = [
    column("name", "Burst"),
    column("thrown_away", "Thrown away"),
    column("lift", "Billed reading"),
    column("cost", "Cost"),
  ]
  live table = data_table.table(@rows, row => "{row.at}", @columns)

  <section class="panel" id="bursts">
    <header>
      <hgroup>
        <h2>"Which bursts are free?"</h2>
        <p>"A burst is free if the cheapest bill would be the same without it."</p>
      </hgroup>
    </header>
    <data_table.Table table={@table} label="Bursts">
      view cell(row, field) {
        finding = @findings.each.get(row.at) else return
        match field {
          "name" => {
            "{row.name}"
            if overrun_of(row.at) is some(minutes) {
              <small class="uncounted warning">{words.overrun(minutes)}</small>
            }
          }
          "thrown_away" => "{row.thrown_away} of {finding.readings.with_commas()} readings"
          "lift" => if row.lift == 0 { "No higher" } else { "{words.rate(row.lift)} higher" }
          else => <Badge finding={finding} runs_on={overrun_of(row.at) is not none}/>
        }
      }
    </data_table.Table>
    <p class="note">{together(@findings.together)}</p>
    if @findings.each.any(it => it.verdict is :shared) {
      <p class="note">
        "Removing one burst whose cost is shared saves nothing, since the others keep the bill up."
      </p>
    }
    if @findings.each.any(it => it.verdict is :free_alone) {
      <p class="note">
        "Removing a burst that's free alone saves nothing now. There are too many other bursts to tell whether it would once some of them were gone."
      </p>
    }
    if @findings.each.any(it => it.verdict is :charged and it.thrown_away == it.readings) {
      <p class="note">
        "A burst that's all thrown away can still cost money, by using up free readings that other traffic needed."
      </p>
    }
  </section>
}

view Badge(finding: Finding, runs_on: Bool) {
  match finding.verdict {
    :absent => <span class="badge">"No traffic"</span>
    :free => <span class="badge success">
      if runs_on { "Free this month" } else { "Free" }
    </span>
    :free_alone => <span class="badge">"Free alone"</span>
    :shared => <span class="badge warning">"Shared"</span>
    :charged => <span class="badge danger">
      if finding.effect.cost is some(cost) { "Adds {words.euros(cost)}" } else { "Billed" }
    </span>
  }
}

// The backup's finding is the first, and the spikes' follow.
fn overrun_of(at: Int) -> Int? {
  (try state.traffic.spikes.get(at - 1)).overrun(state.term.months())
}

fn row_for(at: Int, finding: Finding) -> Row {
  name = state.traffic.spikes.get(at - 1)?.name else "Nightly backup"
  Row {
    at,
    name,
    thrown_away: finding.thrown_away,
    lift: finding.effect.lift,
    cost: finding.effect.cost,
  }
}

fn together(effect: Effect) -> Text {
  if effect.lift == 0 { return "Daily traffic alone sets the billed reading." }
  lift = "Together, the bursts lift the billed reading by {words.rate(effect.lift)}"
  cost = effect.cost else return "{lift}."
  "{lift} and the bill by {words.euros(cost)}."
}
