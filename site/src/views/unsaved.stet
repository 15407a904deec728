// What shows for as long as anything is unsaved.
import icons { Icon }

// It's among the results, so that it neither covers the board nor moves it.
pub view UnsavedWarning() {
  <p class="alert danger" role="alert">
    "Some of your progress couldn't be saved, and a reload would lose it. Make room in this "
    "browser's storage, and then change any board to save it all."
  </p>
}

// On a phone the results are often out of sight, so this goes beside Go.
pub view UnsavedBadge() {
  <span class="badge danger" aria-hidden="true">
    <Icon name={icons.triangle_alert}/>"Not saved"
  </span>
}
