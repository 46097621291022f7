// A prompter for a pass of an amateur satellite.
import icons { Icon }
import ./station
import ./views/sky_view { SkyView }

view Page() {
  <div class="console dark">
    <header class="top">
      <h1><Icon name={icons.satellite_dish}/>"Pass Prompter"</h1>
    </header>
    <main><SkyView sky={station.skies[0]}/></main>
  </div>
}
