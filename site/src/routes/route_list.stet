// Every route, drawn as a line of stops.
import icons { Icon }
import ../rules/legs { Route }
import ../store
import ../symbols { ModeIcon }
import ./route_form { RouteForm }

pub view RouteList() {
  var editing: Int? = none

  <section class="panel">
    <header>
      <hgroup>
        <h2>"Routes"</h2>
        <p>"Each is one way from your door to where you're due."</p>
      </hgroup>
      <button class.primary={store.current.routes.is_empty()} on.click={@editing = store.new_id()}>
        <Icon name={icons.plus}/>"Add a route"
      </button>
    </header>
    if store.current.routes.is_empty() {
      <p class="muted">
        "Begin with the one that you take most days. You can enter its timetables as you go."
      </p>
    }
    for route in store.current.routes { <RouteRow route={route} on.edit={@editing = route.id}/> }
  </section>
  if @editing is some(id) {
    <RouteForm key={id} route_id={id} on.close={@editing = none}/>
  }
}

view RouteRow(route: Route, on.edit) {
  <article class="route">
    <div>
      <h3>{route.name}</h3>
      <p class="line">
        for at, leg in store.current.legs_of(route.legs) key at {
          if at == 0 { <span class="stop">{leg.from}</span> }
          <span class="way" role="img" aria-label={leg.mode.label}>
            <ModeIcon mode={leg.mode}/>
          </span>
          <span class="stop">{leg.to}</span>
        }
      </p>
    </div>
    <button class="ghost icon" aria-label="Edit {route.name}" on.click={on.edit()}>
      <Icon name={icons.pencil}/>
    </button>
    <button class="ghost icon" aria-label="Delete {route.name}" on.click={remove(route)}>
      <Icon name={icons.trash_2}/>
    </button>
  </article>
}

action remove(route: Route) {
  overlap if running

  await store.remove("Deleted “{route.name}”. Its trips stay in the log.", :route(route))
}
