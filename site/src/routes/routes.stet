// The screen where she enters her routes and timetables.
import ./leg_list { LegList }
import ./route_list { RouteList }

pub view RoutesScreen() {
  <h1 class="sr-only">"Routes and timetables"</h1>
  <RouteList/>
  <LegList/>
}
