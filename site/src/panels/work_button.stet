// A button that shows while she works, when she may have another finger on the ground.
import ../state/fingers

// A browser makes no click of a tap while another finger is down, so that's heard as it lifts. A
// lone tap is left to its click, which Stet drops if it's the end of a double tap elsewhere.
pub view WorkButton(children: view(), on.press, ...button) {
  var finger: Int? = none

  <button
    ...
    on.click={if not is_one_of_several(event) { on.press() }}
    on.pointerdown={@finger = event.id}
    on.pointerup={
      if not is_one_of_several(event) or @finger != event.id { return }
      if 0 <= event.x <= event.width and 0 <= event.y <= event.height { on.press() }
    }
  >
    children()
  </button>
}

fn is_one_of_several(event: PointerEvent) -> Bool { event.touch and fingers.are_several }
