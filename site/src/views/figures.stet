// The running totals.
import ../play

pub view Figures() {
  known = play.known
  pairs = Int(known.count) * known.count

  <dl class="figures">
    <div><dt>"Tries"</dt><dd>"{known.clues.size}"</dd></div>
    <div><dt>"Lids on"</dt><dd>"{known.lids_on()}"<small>" of {known.count}"</small></dd></div>
    <div>
      <dt>"Pairs settled"</dt>
      <dd>"{pairs - known.open_pairs().size}"<small>" of {pairs}"</small></dd>
    </div>
    <div class="orders">
      <dt>"Size orders left"</dt><dd>{known.possible.orders.with_commas()}</dd>
    </div>
  </dl>
}
