// This has to agree with the Score in matcher/board.stet, and with matcher/terms.stet.
pub view Method() {
  <section class="panel method" aria-label="How it decides">
    <h2>"How it decides"</h2>
    <p>"A lot is a single stamp, a joined pair or a block. In order, the matcher tries to:"</p>
    <ol>
      <li>"keep within the cash limit,"</li>
      <li>"finish the most sets,"</li>
      <li>"spread those sets evenly,"</li>
      <li>"fill the most other gaps,"</li>
      <li>"keep the payments small."</li>
    </ol>
    <p>
      "It leaves over any lot that's too dear for every share, and poor copies that nobody wants."
    </p>
  </section>
}
