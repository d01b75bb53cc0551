// A commuter's log, which replays her real mornings to find the latest time that she can leave
// home.
import icons { Icon }
import site
import widgets/toasts
import ./plan/plan { PlanScreen }

const config = site.Config { base: "./" }

view Page() {
  <div class="shell">
    <header>
      <a class="brand" href="?"><Icon name={icons.train_front}/>"When to Leave Home"</a>
    </header>
    <main class="screen">
      <PlanScreen/>
    </main>
    <toasts.ToastList/>
  </div>
}
