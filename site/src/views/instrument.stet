// The surface that the pointer plays on, and the pads that stand in for the keys.
import ../rules/controls { Control }
import ../state/player
import ./harmonica { Harmonica }
import ./ladders { Ladders }

pub view Instrument() {
  <div
    class="surface"
    role="group"
    tabindex="-1"
    aria-label="Harmonica"
    on.pointerdown={player.put_down(event)}
    on.pointermove={player.point(event)}
    on.pointerup={player.lift(event)}
    on.pointercancel={player.lift(event)}
    on.pointerleave={player.leave(event)}
    on.contextmenu={keep_menu_shut(event)}
  >
    <Harmonica/>
    <Ladders/>
  </div>
  <div class="pads">
    for control in Control.all { <Pad control={control}/> }
  </div>
}

// A pad is held and not clicked. It takes no focus, since the keyboard has the pad's own key.
view Pad(control: Control) {
  <button
    class="pad plain"
    tabindex="-1"
    data-breath={control.breath()?.name}
    aria-label={control.label}
    aria-keyshortcuts={control.letter}
    aria-pressed={player.is_holding(control)}
    on.pointerdown={if event.button == 0 { player.hold(control, :pointer(event.id)) }}
    // Listening for moves makes the pad follow its pointer, so it hears a release that's outside
    // it.
    on.pointermove={}
    on.pointerup={player.release(control, :pointer(event.id))}
    on.pointercancel={player.release(control, :pointer(event.id))}
    on.contextmenu={keep_menu_shut(event)}
  >
    <kbd>{control.letter}</kbd>
    <span><strong>{control.label}</strong><small>{control.hint}</small></span>
  </button>
}

// A finger that's held down asks for a menu, and the page lets go of its notes if it hears of one.
fn keep_menu_shut(event: PointerEvent) {
  event.prevent_default()
  event.stop_propagation()
}
