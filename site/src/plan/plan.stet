// The main screen, which says when to leave and why.
import ../rules/days { Weather }
import ../rules/outlook
import ../store
import ./board { Board }
import ./explorer { Explorer }
import ./method { Method }
import ./route_cards { RouteCards }
import ./welcome { Welcome }

pub view PlanScreen() {
  var weather: Weather? = none
  var chosen: Int? = none

  live outlooks = outlook.of_routes(store.current, @weather)
  live shown = @outlooks.first_where(route => route.id == @chosen)
    else outlook.best(@outlooks)
    else @outlooks.max_by(route => route.trials.count(trial => trial.is_own_trip))

  if @outlooks.is_empty() { <Welcome/> }

  route = @shown else return

  <Board outlooks={@outlooks} weather={edit @weather}/>
  <RouteCards
    outlooks={@outlooks}
    shown={route.id}
    is_any_weather={@weather is none}
    on.choose={@chosen = value}
  />
  if route.trials.is_empty() {
    <p class="panel muted">"No logged day can be replayed on this route yet."</p>
  } else {
    start = route.starting_time(store.current.log)
    <Explorer key={(route.id, start)} route={route} goal={store.current.goal} start={start}/>
  }
  <Method/>
}
