// The fingers on a touch screen.
import browser

// Whether two have been down at once, since the screen was last clear of them.
pub var are_several = false

// The primary finger is one that lands on a clear screen. Capturing hears a gate's tag too.
task watch {
  document.on_pointerdown(
    event => if event.pointer_type == "touch" { @are_several = not event.is_primary },
    capture: true,
  )
}
