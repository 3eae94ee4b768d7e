import router
import widgets/dialog
import widgets/toasts
import widgets/tooltips
import ./replacing
import ./state
import ./views/backup_trial { BackupTrial }
import ./views/free_bursts { FreeBursts }
import ./views/month_charts { MonthCharts }
import ./views/offers { Offers }
import ./views/spikes { Spikes }
import ./views/summary { Summary }
import ./views/term_months { TermMonths }
import ./views/top_bar { TopBar }
import ./views/traffic_form { BackupForm, DailyForm, TermForm }

// The owner's numbers are only replaced once they've said yes.
claim before state.replace_plan(other) {
  replacing.reread_and_find_loss(other) returned :nothing or dialog.confirm returned true
}

// Undo can end at any time, so the browser has to have taken a copy of them first.
claim before state.replace_plan(other) { replacing.keep_what_is_lost_to(other) returned true }

view Page() {
  live fragment = router.fragment()

  task follow_links {
    restart on @fragment

    await replacing.open_link(@fragment)
  }

  <div class="page">
    <TopBar/>
    <main>
      <div class="overview">
        if state.is_unreadable {
          <p class="alert warning" role="alert">
            "The numbers that were saved here can't be read, so this is the example."
          </p>
        }
        <Summary/>
        <TermMonths/>
        <MonthCharts/>
      </div>
      // pressing.stet finds the field that's being typed in by this tag.
      <aside aria-label="Your traffic">
        <TermForm/>
        <DailyForm/>
        <BackupForm/>
        <Spikes/>
      </aside>
      <div class="details">
        <FreeBursts/>
        <Offers/>
        <BackupTrial/>
      </div>
    </main>
    <Assumptions/>
    <dialog.ConfirmDialog/>
    <toasts.ToastList/>
    <tooltips.Tooltips/>
  </div>
}

view Assumptions() {
  <footer>
    "Times are in UTC, which is Irish winter time, so every day has 288 readings. "
    "A gigabyte is 1,000,000,000 bytes. Prices are as you enter them, with no VAT added. "
    "Your numbers are saved in this browser and sent nowhere. The example's suppliers are made up."
  </footer>
}
