// Marks up the instant that a moment began: who it was, where the hand stood, and what was wrong.
import ../sim/frame { Figure }
import ../sim/ground { Vec, direction, eastward }
import ../sim/moments { Moment }
import ../sim/pens { way_out }
import ../sim/sheep { shoulder }
import ../words/moment_text { caption }
import ./signs { touches_a_sign }
import ./units { cm, degrees, picture_height, picture_width }

pub view Spotlight(moment: Moment) {
  (sheep, hand) = (moment.sheep, moment.hand)
  center = shoulder(sheep.at, sheep.heading)

  <g class="spotlight">
    // A very thick ring dims everything but the 3.7 meters inside it.
    <circle class="shade" cx={cm(center.x)} cy={cm(center.y)} r="1870" stroke-width="3000"/>
    match moment.mistake {
      :turnback => <ShoulderLine sheep={sheep}/>
      :jam(_) => <Blockage moment={moment}/>
      :wrong_pen(_) | :over_limit => {}
    }
    if moment.mistake is not :wrong_pen(_) {
      <path class="range" d="M{cm(hand.x)} {cm(hand.y)}L{cm(sheep.at.x)} {cm(sheep.at.y)}"/>
    }
    <circle class="subject" cx={cm(sheep.at.x)} cy={cm(sheep.at.y)} r="68"/>
    <Caption near={center}>{caption(moment)}</Caption>
  </g>
}

view ShoulderLine(sheep: Figure) {
  at = shoulder(sheep.at, sheep.heading)

  <g class="shoulder" transform="translate({cm(at.x)} {cm(at.y)}) rotate({degrees(sheep.heading)})">
    <path class="ahead" d="M0-370A370 370 0 0 1 0 370"/>
    <path class="behind" d="M0-370A370 370 0 0 0 0 370"/>
    <path class="balance" d="M0-370V370"/>
  </g>
}

// An arrow shows the way that she was being sent, and a bar that she couldn't go.
view Blockage(moment: Moment) {
  sheep = moment.sheep
  sent = if sheep.pen == :race { eastward } else { direction(moment.hand, sheep.at) }

  <g transform="translate({cm(sheep.at.x)} {cm(sheep.at.y)}) rotate({degrees(sent)})">
    <path class="blocked" d="M75 0h70m-28-28l28 28l-28 28M170-55v110"/>
  </g>
  if moment.mistake == :jam(:shut_gate) {
    leaf = way_out(sheep.pen).gate.leaf(0)
    <path
      class="blocked shut-gate"
      d="M{leaf.from.x / 10} {leaf.from.y / 10}L{leaf.to.x / 10} {leaf.to.y / 10}"
    />
  }
}

// No sign reaches into this band of the picture, between the race's board and the lamb pen's name.
const clear_from = 720.0
const clear_to = 1140.0

// A caption's box is measured from the middle of its baseline, and has room for the longest one.
const caption_font_size = 56.0
const caption_half_width = 420.0
const caption_descent = 20.0

// It goes on whichever side has more room, and stays inside the picture and off the signs.
fn caption_place(near: Vec) -> (F64, F64) {
  x = cm(near.x).clamp(caption_half_width, picture_width - caption_half_width)
  y = cm(near.y) + (if cm(near.y) < picture_height * 0.6 { 440.0 } else { -400.0 })
  (left, right) = (x - caption_half_width, x + caption_half_width)
  is_on_a_sign = touches_a_sign(left, y - caption_font_size, right, y + caption_descent)
  (x, if is_on_a_sign { y.clamp(clear_from, clear_to) } else { y })
}

view Caption(near: Vec, children: view()) {
  (x, y) = caption_place(near)

  <text transform="translate({x} {y})" font-size={caption_font_size}>children()</text>
}
