// The receipt for the second bun, which leads on to the next street.
import ../ending
import ../play
import ../rules/streets

live next: streets.Number = (play.street_number + 1) % streets.count

pub view Receipt() {
  <section class="receipt" aria-label="Receipt">
    <h2>"Buns · {play.street.name}"</h2>
    <dl>
      <div><dt>"One bun"</dt><dd>{(ending.sale.note - 1).with_commas()}</dd></div>
      <div><dt>"Paid, by note"</dt><dd>{ending.sale.note.with_commas()}</dd></div>
      <div class="total"><dt>"Change due"</dt><dd>"1"</dd></div>
    </dl>
    <p>{ending.sale.remark}</p>
    <button class="primary" autofocus on.click={play.open_street(@next)}>
      "Follow the bus to {streets.all[@next].name}"
    </button>
  </section>
}
