// This has to agree with board.stet's Score, terms.stet and promise.stet, all in matcher/.
pub view Method() {
  <section class="panel method" aria-label="How it decides">
    <h2>"How it decides"</h2>
    <p>"A lot is a single stamp, a joined pair or a block. In order, the matcher tries to:"</p>
    <ol>
      <li>"keep within the cash limit,"</li>
      <li>"finish the most sets,"</li>
      <li>"spread those sets evenly,"</li>
      <li>"fill the most other gaps,"</li>
      <li>"keep the payments small."</li>
    </ol>
    <p>
      "It leaves over any lot that's too dear for every share, and poor copies that nobody wants."
    </p>
    <p>"A lot that's been handed out stays with its holder, and the rest is divided around it."</p>
    <p>
      "A pin loses no set if just handing the lot over, even to the leftover pile, would break up no "
      "finished set and leave everyone within the cash limit. If nobody needs the lot, it wins none "
      "either. Other lots may still move to fill gaps or keep the payments small, but leftovers stay."
    </p>
    <p>
      "After any other pin, it tries to keep within the cash limit, finish the most sets, and then "
      "lose the fewest of the sets that were finished just before the pin. The rest comes after that, "
      "and it may still miss the best division."
    </p>
  </section>
}
