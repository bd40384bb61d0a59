// The sheep and the hand, seen from above. Each is drawn facing east, and then turned.
import math { tau }
import ../rules/yards { Kind }
import ../sim/frame { Figure }
import ../sim/hand { Hand }
import ../sim/sheep { Trouble }
import ./units { cm, degrees }

// An oval with a scalloped edge.
const fleece = "M44 0"
  + List
    .filled_by(13, curl => {
      angle = tau * F64(curl + 1) / 13
      "A12 12 0 0 1 {(44 * angle.cos()).to_fixed(1)} {(30 * angle.sin()).to_fixed(1)}"
    })
    .join("")

// She sways by a few degrees as she covers the ground, and so stops swaying when she stands.
fn waddle(figure: Figure) -> F64 {
  (3 * ((figure.at.x * 11).sin() + (figure.at.y * 11).sin())).round()
}

pub view SheepFigure(figure: Figure) {
  <g
    class="sheep {figure.kind.name}"
    data-tag={figure.tag}
    transform="translate({cm(figure.at.x)} {cm(figure.at.y)})"
  >
    if figure.fright > 0.05 {
      <circle class="fright" r="68" opacity={(0.6 * figure.fright).round_to(2)}/>
    }
    if figure.is_stray() {
      <circle class="stray" r="66"/>
    }
    <g transform="rotate({degrees(figure.heading) + waddle(figure)})">
      <SheepBody kind={figure.kind}/>
    </g>
  </g>
}

table mark(trouble: Trouble) -> Str {
  :balk     => "?"
  :turnback => "«"
  :jam(_)   => "!"
}

pub view Bubble(figure: Figure) {
  trouble = figure.trouble else return

  <g
    class="bubble"
    class.alarmed={trouble != :balk}
    transform="translate({cm(figure.at.x + 0.2)} {cm(figure.at.y - 0.5)})"
  >
    <circle r="25"/>
    <text y="13">{mark(trouble)}</text>
  </g>
}

// A sheep by herself, to go beside words. The caller's class gives her a width.
pub view SheepIcon(kind: Kind, ...svg) {
  <svg ... viewBox="-66 -42 142 84" aria-hidden="true"><SheepBody kind={kind}/></svg>
}

// A ewe has an orange stripe and a lamb a blue spot, so they differ in shape as well as in color.
view SheepBody(kind: Kind) {
  <g class="{kind.name}-body" transform="scale({if kind == :ewe { 1.0 } else { 0.74 }})">
    <ellipse class="shadow" cx="4" rx="56" ry="39"/>
    if kind == :lamb { <path class="tail" d="M-44 0q-12-2-18 7"/> }
    <path class="fleece" d={fleece}/>
    match kind {
      :ewe => <path class="stripe" d="M-8-17q5 17 0 34"/>
      :lamb => <circle class="spot" cx="-6" r="15"/>
    }
    <path class="ears" d="M46-9l-6-13M46 9l-6 13"/>
    <ellipse class="face" cx="53" rx="18" ry="12"/>
    <circle class="topknot" cx="42" r="10"/>
  </g>
}

pub view HandFigure(hand: Hand) {
  <g class="hand" transform="translate({cm(hand.at.x)} {cm(hand.at.y)})">
    <circle class="shadow" cx="9" cy="13" r="42"/>
    <g transform="rotate({degrees(hand.facing)})">
      <path class="arms" d="M2-36l26-14M2 36l26 14"/>
      <ellipse class="shirt" rx="21" ry="45"/>
      <path class="plait" d="M-26 0q-14 2-22 10"/>
      <ellipse class="brim" rx="34" ry="30"/>
      <ellipse class="crown" rx="19" ry="15"/>
    </g>
  </g>
}
