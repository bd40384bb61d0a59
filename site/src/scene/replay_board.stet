// The yards as they were at some instant of a finished run.
import ../state/replay
import ../state/session
import ./scene { Scene }
import ./spotlight { Spotlight }
import ./units { picture_height, picture_width }

pub view ReplayBoard() {
  <svg
    class="yards"
    viewBox="0 0 {picture_width} {picture_height}"
    role="img"
    aria-label="A replay of the yards"
  >
    <Scene
      frame={replay.frame}
      flight_zone={session.job.flight_zone}
      is_shaded={replay.spotlit is not none}
    >
      if replay.spotlit is some(moment) { <Spotlight moment={moment}/> }
    </Scene>
  </svg>
}
