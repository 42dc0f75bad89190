// The button that stirs the pot, in the corner that the pot leaves free.
import icons { Icon }
import ./game

// It stirs as a pointer goes down, so the click that follows mustn't stir again. The only click
// that counts is one that no pointer made, such as a key's, whose click_count is 0. This relies on
// taps.stet, which gives `detail: 1` to each click that it makes for a finger.
pub view StirButton() {
  <button
    class="plain stir"
    aria-keyshortcuts="S"
    disabled={not game.can_stir}
    on.pointerdown={if event.button == 0 { game.stir() }}
    on.click={if event.click_count == 0 { game.stir() }}
    on.contextmenu={event.prevent_default()}
  >
    <Icon name={icons.rotate_cw}/>
    "Stir"
  </button>
}
