// A commuter's log, which replays her real mornings to find the latest time that she can leave
// home.
import icons { Icon }
import router
import site
import widgets/dialog
import widgets/toasts
import widgets/tooltips
import ./log/log { LogScreen }
import ./log/trip
import ./log/trip_form { TripForm }
import ./log/unfinished
import ./notices { Notices }
import ./plan/plan { PlanScreen }
import ./routes/routes { RoutesScreen }
import ./store

// The screen is named in the query string, so the page works from any folder of any host.
const config = site.Config { base: "./" }

type Screen = plan | log | routes

live screen = Screen.from_name(router.query("screen") else "") else Screen.plan

view Page() {
  <div class="shell">
    <header>
      <a class="brand" href="?screen=plan"><Icon name={icons.train_front}/>"When to Leave Home"</a>
      <nav>
        <ScreenLink to={:plan}><Icon name={icons.alarm_clock}/>"Plan"</ScreenLink>
        <ScreenLink to={:log}><Icon name={icons.notebook_pen}/>"Log"</ScreenLink>
        <ScreenLink to={:routes}><Icon name={icons.route}/>"Routes"</ScreenLink>
      </nav>
      <div class="row">
        <button class="primary" disabled={store.current.routes.is_empty()} on.click={trip.begin()}>
          <Icon name={icons.plus}/>
          if unfinished.kept is none { "Log a trip" } else { "Finish trip" }
        </button>
      </div>
    </header>
    <main class="screen" key={store.is_example}>
      <Notices/>
      match @screen {
        :plan => <PlanScreen/>
        :log => <LogScreen/>
        :routes => <RoutesScreen/>
      }
    </main>
    if trip.opened is some(start) { <TripForm key={start.replaces} start={start}/> }
    <dialog.ConfirmDialog/>
    <toasts.ToastList/>
    <tooltips.Tooltips/>
  </div>
}

view ScreenLink(to: Screen, children: view()) {
  <a href="?screen={to.name}" aria-current={if @screen == to { "page" }}>
    children()
  </a>
}
