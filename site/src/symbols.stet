// The icons that stand for each way of traveling and each kind of weather.
import icons { Icon }
import ./rules/days { Weather }
import ./rules/legs { Leg, Mode }

pub view ModeIcon(mode: Mode) {
  match mode {
    :walk => <Icon name={icons.footprints}/>
    :bike => <Icon name={icons.bike}/>
    :car => <Icon name={icons.car}/>
    :bus => <Icon name={icons.bus}/>
    :train => <Icon name={icons.train_front}/>
    :ferry => <Icon name={icons.ship}/>
  }
}

pub view WeatherIcon(weather: Weather) {
  match weather {
    :dry => <Icon name={icons.sun}/>
    :rain => <Icon name={icons.cloud_rain}/>
    :snow => <Icon name={icons.snowflake}/>
  }
}

pub view LegChain(legs: List<Leg>) {
  <span class="leg-chain" role="img" aria-label={legs.map(leg => leg.mode.label).join(", ")}>
    for at, leg in legs key at { <ModeIcon mode={leg.mode}/> }
  </span>
}
