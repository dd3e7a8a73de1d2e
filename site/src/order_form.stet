// Where a bride orders a style.
import calls
import router
import ../../src/orders
import ../../src/styles { ListedStyle }
import ./layout { Field }

pub view OrderForm(style: ListedStyle) {
  live decision = calls.deciding_on(style.design.listing())

  <form
    class="card"
    on.submit={
      id = await Server.orders.place(style.id, @decision.seen, form)
      form.reset()
      router.push("/orders/{id}")
    }
  >
    <Field label="Wedding date" name="wedding" type="date" required/>
    <div>
      <label>"Anything we should know?" <textarea name="wishes" rows="2"></textarea></label>
    </div>
    <button class="primary">"Order {style.design.name}"</button>
    <p class="muted">"Nothing is cut until you've confirmed your measurements and the price."</p>
  </form>
}
