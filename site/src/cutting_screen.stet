// The cutter's queue, and her other lists.
import ../../src/cutting
import ./cutting_lists { AlteringList, OnHoldList, SewingList, ToCutList }
import ./layout { Shell }

view CuttingScreen() at "/cutting" in Shell {
  live bench = await Server.cutting.bench()

  <title>"Cutting"</title>
  <hgroup>
    <h1>"Ready to cut"</h1>
    <p>
      "{@bench.to_cut.size.with_noun("confirmed gown", "confirmed gowns")}, soonest wedding first."
    </p>
  </hgroup>
  <ToCutList orders={@bench.to_cut} id="to-cut"/>
  if not @bench.to_alter.is_empty() {
    <section>
      <hgroup>
        <h2>"To alter"</h2>
        <p>"Rounds of work that their brides have approved, soonest wedding first."</p>
      </hgroup>
      <AlteringList orders={@bench.to_alter} newer_figures={@bench.newer_figures} id="to-alter"/>
    </section>
  }
  if not @bench.on_hold.is_empty() {
    <section>
      <hgroup>
        <h2>"On hold"</h2>
        <p>"Don't cut these. Each waits for its bride to confirm it again."</p>
      </hgroup>
      <OnHoldList orders={@bench.on_hold} id="on-hold"/>
    </section>
  }
  if not @bench.sewing.is_empty() {
    <section>
      <hgroup>
        <h2>"Cut, and being sewn"</h2>
        <p>"What each gown fits now, and how that differs from its size."</p>
      </hgroup>
      <SewingList orders={@bench.sewing} id="sewing"/>
    </section>
  }
}
