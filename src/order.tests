import bytes
import codec
import ../share/chart { ChartSize }
import ./history { Event }
import ./samples { aurelia, body }

fn from_hex(lines: List<Text>) -> List<u8> { codec.from_hex(lines.join("")) else panic("not hex") }

test "a confirmation that was saved with its row's id stands, in whichever row its size is now" {
  // Ann's order and its history as the first release saved them, with size 8 as the row with id 2.
  saved_order = from_hex([
    "88db027712623e5f9d8ab881d840d98cdc4173c0568f837013454a74e519c8af19e2041a20bf02c1",
    "ae57836e4ec8d281d883f8892d9674e519a60e1ac6cd021a20bf02c1815483df30d85d2279413802",
    "830c1d792ef7f719840319d40319bc0282766bdfa201830c1d792ef7f7198e0319d40319a8024082",
    "766bdfa201830c1d792ef7f7198e0319d40319a8024f616e6e406578616d706c652e636f6d194952",
  ])
  saved_event = from_hex([
    "834111ad4283ffc1ae57836e4ec8d281d883f8892d9674e519a60e1ac6cd021a20bf02c1815483df",
    "30d85d2279413802830c1d792ef7f719840319d40319bc0282766bdfa201830c1d792ef7f7198e03",
    "19d40319a8020043616e6e",
  ])

  var chart = aurelia().chart
  chart.sizes[1] = ChartSize { id: each(2, 77), name: "8", fits: body(90, 70, 98) }
  order = bytes.read_row<Order>(saved_order) else panic("it can't be read")
  expect order.status(chart) is :confirmed
  expect bytes.read_row<Event>(saved_event)?.what is some(:confirmed(agreed))
    and order.quote(chart) == agreed
    and agreed.price.total == 1837.50

  chart.sizes[1].fits.waist = 66
  expect order.status(chart) is :to_reconfirm
}
