import messages
import ../rules/trace { Item, Items }

test "a card counts a thousand followers with no comma" with Intl = messages.English {} {
  var items = Items()
  for n in 0..1000 {
    items["TST-{n}"] = Item { kind: :test, wording: "Try", follows: ["DES-1"] }
  }

  expect consequence(Trace { before: items, now: items }, "DES-1") == "Carries on to 1000 items"
}
