// Adds or edits a route, which is a name and some legs in order.
import icons { Icon }
import unicode
import extra/sortable { Sortable }
import widgets/dialog
import ../rules/legs { Leg, Route }
import ../store
import ../symbols { ModeIcon }
import ./leg_form { LegForm }

// If no route has `route_id` yet, this adds one.
pub view RouteForm(route_id: Int, on.close) {
  live saved = store.current.routes.first_where(route => route.id == route_id)

  var name = @saved?.name else ""
  var ids = @saved?.legs else []
  var new_leg: Leg? = none
  var problem: Text? = none

  live chosen = store.current.legs_of(@ids)

  fn add(id: Int) {
    if not @ids.has(id) { @ids.push(id) }
    (@new_leg, @problem) = (none, none)
  }

  fn save() {
    (title, legs) = (unicode.trim(@name), @chosen.map(leg => leg.id))
    @problem = what_is_wrong(route_id, title, legs)
    if @problem is not none { return }
    edited = Route { id: route_id, name: title, legs }
    store.change(it => it.save_route(edited)) catch refusal {
      @problem = refusal.message
      return
    }

    on.close()
  }

  <dialog.AlertDialog aria-label="Route" on.close={on.close()}>
    <form on.submit={save()}>
      <h2>
        if @saved is none { "New route" } else { "Edit route" }
      </h2>
      <label>"Name" <input maxlength="40" placeholder="Bus and train" value={edit @name}/></label>
      <ChosenLegs legs={@chosen} ids={edit @ids}/>
      <div class="add">
        <button
          type="button"
          on.click={@new_leg = leg_form.blank_leg(@chosen.last()?.to else "Home")}
        >
          <Icon name={icons.plus}/>"New leg"
        </button>
        for leg in store.current.legs if not @ids.has(leg.id) {
          <button type="button" class="ghost" aria-label="Add {leg.title()}" on.click={add(leg.id)}>
            <ModeIcon mode={leg.mode}/>"{leg.from} → {leg.to}"
          </button>
        }
      </div>
      if @problem is some(message) { <p class="alert danger" role="alert">{message}</p> }
      <footer>
        <button type="button" on.click={on.close()}>"Cancel"</button>
        <button class="primary">"Save route"</button>
      </footer>
    </form>
  </dialog.AlertDialog>
  if @new_leg is some(leg) {
    <LegForm key={leg.id} leg={leg} on.save={add(value)} on.close={@new_leg = none}/>
  }
}

view ChosenLegs(legs: List<Leg>, edit ids: List<Int>) {
  if legs.is_empty() {
    <p class="muted">
      "Add its legs in order, from your door to where you're due. If a change means a walk to "
      "another platform, make that a leg too."
    </p>
    return
  }

  <Sortable
    items={legs}
    id={leg => leg.id}
    name={leg => leg.title()}
    label="Legs, in order"
    on.move={value.apply(edit @ids, id => id)}
  >
    view row(leg) {
      <div class="chosen">
        <ModeIcon mode={leg.mode}/>
        <span>"{leg.from} → {leg.to}"</span>
        <button
          type="button"
          class="ghost icon"
          aria-label="Take out {leg.title()}"
          on.click={@ids.retain(id => id != leg.id)}
        >
          <Icon name={icons.x}/>
        </button>
      </div>
    }
  </Sortable>
  for at in 1..legs.size if unicode.name_key(legs[at - 1].to) != unicode.name_key(legs[at].from) {
    <p class="alert warning">
      "One leg ends at {legs[at - 1].to}, but the next starts at {legs[at].from}."
    </p>
  }
}

fn what_is_wrong(id: Int, name: Str, legs: [Int]) -> Text? {
  if name.is_empty() { return "Give the route a name." }
  if legs.is_empty() { return "Add at least one leg." }
  twin = try store.current.routes.first_where(other => other.id != id and other.legs == legs)
  "“{twin.name}” already has just these legs."
}
