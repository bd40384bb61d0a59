// What a practice adds to the panels.
import icons { Icon }
import ../state/session

pub view BackToOriginal() {
  if session.is_practice {
    <button on.click={session.back_to_original()}>
      <Icon name={icons.undo_2}/>"Back to the original run"
    </button>
  }
}
