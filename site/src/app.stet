import ./views/month_charts { MonthCharts }
import ./views/summary { Summary }
import ./views/top_bar { TopBar }

view Page() {
  <div class="page">
    <TopBar/>
    <main>
      <Summary/>
      <MonthCharts/>
    </main>
  </div>
}
