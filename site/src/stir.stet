// The button that stirs the pot, in the corner that the pot leaves free.
import icons { Icon }
import ./game

// It stirs as it goes down, since a finger makes no click while another holds the ladle. So the
// only click that counts is one that no pointer made, such as a key's.
pub view StirButton() {
  <button
    class="plain stir"
    aria-keyshortcuts="S"
    disabled={not game.can_stir}
    on.pointerdown={if event.button == 0 { game.stir() }}
    on.click={if event.click_count == 0 { game.stir() }}
    on.contextmenu={event.prevent_default()}
  >
    <Icon name={icons.rotate_cw}/>
    "Stir"
  </button>
}
