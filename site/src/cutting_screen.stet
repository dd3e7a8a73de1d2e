// The cutter's queue, and her other lists.
import ../../src/cutting
import ./layout { Shell }
import ./order_table { AlteringList, CuttingList, WaitingList }

view CuttingScreen() at "/cutting" in Shell {
  live bench = await Server.cutting.bench()

  <title>"Cutting"</title>
  <hgroup>
    <h1>"Ready to cut"</h1>
    <p>
      "{@bench.to_cut.size.with_noun("confirmed gown", "confirmed gowns")}, soonest wedding first."
    </p>
  </hgroup>
  <CuttingList
    orders={@bench.to_cut}
    label="Ready to cut"
    empty="Gowns appear here once their brides confirm."
    id="to-cut"
  />
  if not @bench.to_alter.is_empty() {
    <section>
      <hgroup>
        <h2>"To alter"</h2>
        <p>"Rounds of work that their brides have approved, soonest wedding first."</p>
      </hgroup>
      <AlteringList orders={@bench.to_alter} newer_figures={@bench.newer_figures} id="to-alter"/>
    </section>
  }
  if not @bench.on_hold.is_empty() {
    <section>
      <hgroup>
        <h2>"On hold"</h2>
        <p>"Don't cut these. Each waits for its bride to confirm it again."</p>
      </hgroup>
      <WaitingList orders={@bench.on_hold} label="On hold" shows_look id="on-hold"/>
    </section>
  }
  if not @bench.sewing.is_empty() {
    <section>
      <hgroup>
        <h2>"Cut, and being sewn"</h2>
        <p>"What each gown fits now, and how that differs from its size."</p>
      </hgroup>
      <CuttingList orders={@bench.sewing} label="Being sewn" shows_status id="sewing"/>
    </section>
  }
}
