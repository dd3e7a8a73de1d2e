// How far an order has come.
import icons { Icon }
import ../../src/order { Status }

const steps: List<Text> = ["Ordered", "Measured", "Confirmed", "Cut", "Ready"]

table steps_done(status: Status) -> Int {
  :canceled                                     => 0
  :to_measure or :questioned                    => 1
  :to_confirm or :to_reconfirm                  => 2
  :confirmed                                    => 3
  :cut or :to_approve or :to_alter or :tried_on => 4
  :ready                                        => 5
}

pub view Progress(status: Status) {
  live done = steps_done(status)

  if status is :canceled { return }
  <ol class="steps" aria-label="Progress">
    for i, step in steps key i {
      <li class.done={i < @done} aria-current={if i == @done { "step" }}>
        <span class="dot">
          if i < @done { <Icon name={icons.check}/> }
        </span>
        {step}
      </li>
    }
  </ol>
}
