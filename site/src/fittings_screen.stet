// The fitters' lists of brides to measure or to try a gown on, and of those who have yet to answer.
// Anyone can choose any name, so each is shown with her address.
import ../../src/fittings
import ./layout { Shell }
import ./order_table { WaitingList }

view FittingsScreen() at "/fittings" in Shell {
  live diary = await Server.fittings.diary()

  <title>"Fittings"</title>
  <hgroup>
    <h1>"To measure"</h1>
    <p>"{@diary.to_measure.size.with_noun("gown", "gowns")}, soonest wedding first."</p>
  </hgroup>
  <WaitingList
    orders={@diary.to_measure}
    label="To measure"
    empty="Everyone has been measured."
    id="to-measure"
  />
  if not @diary.to_confirm.is_empty() {
    <section>
      <h2>"Waiting for the bride to confirm"</h2>
      <WaitingList orders={@diary.to_confirm} label="Waiting for the bride" id="to-confirm"/>
    </section>
  }
  if not @diary.to_try_on.is_empty() {
    <section>
      <hgroup>
        <h2>"To try on"</h2><p>"Cut gowns with no try-on yet, soonest wedding first."</p>
      </hgroup>
      <WaitingList orders={@diary.to_try_on} label="To try on" id="to-try-on"/>
    </section>
  }
  if not @diary.to_approve.is_empty() {
    <section>
      <h2>"Waiting for the bride to answer a try-on"</h2>
      <WaitingList orders={@diary.to_approve} label="Try-ons to be answered" id="to-approve"/>
    </section>
  }
}
