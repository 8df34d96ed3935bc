import widgets/dialog
import widgets/shortcuts
import ./desk/controls

pub view Help(on.close) {
  <dialog.Dialog aria-label="How it works" on.close={on.close()}>
    <h2>"How it works"</h2>
    <p>
      "The hawker owes the passenger one coin. He can step into any tube that lights beside him "
      <em>"just"</em>
      " as his own goes dark. A tick too soon or too late, and he walks home."
    </p>
    <p>
      "Each sign has a cam with two contacts. Exactly two lobes in a row will pass him from its first tube to its second."
    </p>
    <p>
      "Only the clockwork may carry him. Mend ahead of him freely, but if you take away the way he came, he falls, even from a lit tube."
    </p>
    <ul>
      <li>
        <strong>"File a cam"</strong>
        " by clicking a lobe, on the cam, the strip below it or the timing chart. Click again to put it back."
      </li>
      <li>
        <strong>"Swap a gear"</strong>
        " by dragging it onto another, or by clicking both. More teeth turn the cam faster."
      </li>
      <li><strong>"Move a wire"</strong>" by swapping its numbered plug in the same way."</li>
    </ul>
    <shortcuts.Sheet commands={controls.commands}/>
    <footer><button class="primary" on.click={on.close()}>"Back to work"</button></footer>
  </dialog.Dialog>
}
