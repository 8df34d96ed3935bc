import widgets/dialog
import widgets/shortcuts
import ./cellar/relay
import ./desk/controls
import ./rules/relays { Relay }

table explain(kind: Relay) -> Str {
  :plain    => "is square, and is closed while the cam’s contact is closed."
  :contrary => "is pointed, and is closed while the cam’s contact is open."
  :slow     => "is round, and is closed if the cam’s contact was closed two ticks earlier."
}

pub view Help(on.close) {
  <dialog.Dialog aria-label="How it works" on.close={on.close()}>
    // With the focus here, a help that has to scroll opens at its top.
    <h2 tabindex="-1" autofocus>"How it works"</h2>
    <p>
      "The hawker owes the passenger one coin. He can step into any tube that lights beside him "
      <em>"just"</em>
      " as his own goes dark. A tick too soon or too late, and he walks home."
    </p>
    <p>
      "Each sign has a cam with two contacts. Each works the relay above it, and the relay’s own contact lights the tube that’s plugged in there. With plain relays, exactly two lobes in a row will pass him from a cam’s left tube to its right."
    </p>
    <ul class="relays">
      for kind in Relay.all {
        <li>
          <svg viewBox="-20 -19 40 40" aria-hidden="true"><relay.Unplugged kind={kind}/></svg>
          <span>"A "<strong>"{kind.name} relay"</strong>" {explain(kind)}"</span>
        </li>
      }
    </ul>
    <p>
      "Only the clockwork may carry him. Mend ahead of him freely, but if you take away the way he came, he falls, even from a lit tube."
    </p>
    <ul>
      <li>
        <strong>"File a cam"</strong>
        " by clicking a lobe, on the cam, the strip below it or the timing chart. Click again to put it back."
      </li>
      <li>
        <strong>"Swap a gear"</strong>
        " by dragging it onto another, or by clicking both. More teeth turn the cam faster."
      </li>
      <li><strong>"Move a wire"</strong>" by swapping its numbered plug in the same way."</li>
      <li>
        <strong>"Swap a relay"</strong>
        " in the same way too, from Contrary Wharf on. It stays in its socket when plugs are swapped."
      </li>
    </ul>
    <shortcuts.Sheet commands={controls.commands}/>
    <footer><button class="primary" on.click={on.close()}>"Back to work"</button></footer>
  </dialog.Dialog>
}
