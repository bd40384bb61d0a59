import ./scene/scene { Scene }
import ./scene/units { picture_height, picture_width }
import ./state/session

view Page() {
  <main>
    <h1>"Working the Sheep Yards"</h1>
    <svg viewBox="0 0 {picture_width} {picture_height}" role="img" aria-label="The yards">
      <Scene frame={session.frame} flight_zone={session.run.job.flight_zone}/>
    </svg>
  </main>
}
