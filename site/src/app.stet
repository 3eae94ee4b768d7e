import widgets/toasts
import widgets/tooltips
import ./views/backup_trial { BackupTrial }
import ./views/free_bursts { FreeBursts }
import ./views/month_charts { MonthCharts }
import ./views/offers { Offers }
import ./views/spikes { Spikes }
import ./views/summary { Summary }
import ./views/top_bar { TopBar }
import ./views/traffic_form { BackupForm, DailyForm }

view Page() {
  <div class="page">
    <TopBar/>
    <main>
      <div class="overview">
        <Summary/>
        <MonthCharts/>
      </div>
      <aside aria-label="Your traffic">
        <DailyForm/>
        <BackupForm/>
        <Spikes/>
      </aside>
      <div class="details">
        <FreeBursts/>
        <Offers/>
        <BackupTrial/>
      </div>
    </main>
    <toasts.ToastList/>
    <tooltips.Tooltips/>
  </div>
}
