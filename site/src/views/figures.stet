// The running totals.
import ../current
import ../rules/knowledge { Knowledge }
import ../winding
import ./steady { Steady }

pub view Figures() {
  <Steady>
    <Totals known={winding.known} orders={winding.known.possible.orders}/>

    // The orders are at their most after the first try, and the other figures after the last.
    view room_for() {
      if not current.is_finished { return }
      <Totals known={current.game.known} orders={current.game.known_after(1).possible.orders}/>
    }
  </Steady>
}

view Totals(known: Knowledge, orders: Int) {
  pairs = Int(known.count) * known.count

  <dl class="figures">
    <div><dt>"Tries"</dt><dd>"{known.clues.size}"</dd></div>
    <div><dt>"Lids on"</dt><dd>"{known.lids_on()}"<small>" of {known.count}"</small></dd></div>
    <div>
      <dt>"Pairs settled"</dt>
      <dd>"{pairs - known.open_pairs().size}"<small>" of {pairs}"</small></dd>
    </div>
    <div class="orders"><dt>"Size orders left"</dt><dd>{orders.with_commas()}</dd></div>
  </dl>
}
