// The fitters' list of brides to measure, and of those who have yet to answer. Anyone can choose
// any name, so each is shown with her address.
import ../../src/fittings
import ./layout { Shell }
import ./order_table { WaitingList }

view FittingsScreen() at "/fittings" in Shell {
  live diary = await Server.fittings.diary()

  <title>"Fittings"</title>
  <hgroup>
    <h1>"To measure"</h1>
    <p>"{@diary.to_measure.size.with_noun("gown", "gowns")}, soonest wedding first."</p>
  </hgroup>
  <WaitingList
    orders={@diary.to_measure}
    label="To measure"
    empty="Everyone has been measured."
    shows_email
    id="to-measure"
  />
  if not @diary.to_confirm.is_empty() {
    <section>
      <h2>"Waiting for the bride to confirm"</h2>
      <WaitingList
        orders={@diary.to_confirm}
        label="Waiting for the bride"
        shows_email
        id="to-confirm"
      />
    </section>
  }
}
