// The page's frame, and the address of each screen.
import calls { CallError }
import icons { Icon }
import router
import widgets/dialog
import widgets/toasts
import widgets/tooltips
import ./state
import ./views/booking_form { BookingDialog }
import ./views/changes { show_refusal }
import ./views/cranes_screen { CranesScreen }
import ./views/diary_screen { DiaryScreen }
import ./views/job_form { JobDialog }
import ./views/jobs_screen { JobsScreen }
import ./views/lifts_screen { LiftsScreen }
import ./views/plan_screen { PlanScreen }
import ./views/settings_screen { SampleNotice, SettingsScreen }

view Home() at "/" in Layout { <PlanScreen/> }
view Jobs() at "/jobs" in Layout { <JobsScreen/> }
view Diary() at "/diary" in Layout { <DiaryScreen/> }
view Lifts(booking: Int? = none) at "/lifts" in Layout { <LiftsScreen first_shown={booking}/> }
view Cranes() at "/cranes" in Layout { <CranesScreen/> }
view Settings() at "/settings" in Layout { <SettingsScreen/> }

view Missing(error: CallError) at else in Layout {
  <h1>{error.message}</h1>
  <p><a href="/">"Back to the plan"</a></p>
}

view Layout(children: view()) {
  <div class="shell">
    <header class="dark">
      <a class="brand" href="/">
        <img src="/logo.svg" alt="" width="28" height="28"/>"Crane Day Board"
      </a>
      <nav>
        <a href="/" aria-current={if is_at("") { "page" }}>
          <Icon name={icons.map}/>"Plan"
        </a>
        <a href="/jobs" aria-current={if is_at("jobs") { "page" }}>
          <Icon name={icons.square_kanban}/>"Jobs"
        </a>
        <a href="/diary" aria-current={if is_at("diary") { "page" }}>
          <Icon name={icons.calendar_days}/>"Diary"
        </a>
        <a href="/lifts" aria-current={if is_at("lifts") { "page" }}>
          <Icon name={icons.clipboard_check}/>"Lift lists"
        </a>
        <a href="/cranes" aria-current={if is_at("cranes") { "page" }}>
          <Icon name={icons.truck}/>"Cranes"
        </a>
        <a href="/settings" aria-current={if is_at("settings") { "page" }}>
          <Icon name={icons.settings}/>"Settings"
        </a>
      </nav>
      <div class="row">
        <button
          class="ghost icon"
          aria-label="Undo"
          data-tip="Undo"
          disabled={not state.can_undo}
          on.click={state.undo_change() catch reason { show_refusal(reason) }}
        >
          <Icon name={icons.undo_2}/>
        </button>
        <button
          class="ghost icon"
          aria-label="Redo"
          data-tip="Redo"
          disabled={not state.can_redo}
          on.click={state.redo_change() catch reason { show_refusal(reason) }}
        >
          <Icon name={icons.redo_2}/>
        </button>
      </div>
    </header>
    <main class="flow"><SampleNotice/> children()</main>
    <JobDialog/>
    <BookingDialog/>
    <dialog.ConfirmDialog/>
    <toasts.ToastList/>
    <tooltips.Tooltips/>
  </div>
}

fn is_at(screen: Str) -> Bool { router.segments().join("/") == screen }
