// The growing value that README.md shows. The tests fail if the two differ.

import fairmap { FairMap }

// An owner is a site, a key is a session's token, and a value is its cart.
type Carts = FairMap<Text, Text, List<Text>>

fn add_item(edit carts: Carts, time: Int, site: Str, token: Str, item: Str) {
  for gone in carts.advance(time) { Console.print("the cart of {gone.key} expired") }
  weight = (carts.entry(site, token)?.weight else 0) + item.size
  match carts.set_weight(site, token, weight) {
    :changed(evicted) => {
      for gone in evicted { Console.print("dropped the cart of {gone.key}") }
      put_in_cart(edit carts, site, token, item)
    }
    :refused(_) => Console.print("no room for {item}")
    :no_such_entry => Console.print("please sign in")
  }
}

// An edit through `get` needs a function of its own, or the release may fail.
fn put_in_cart(edit carts: Carts, site: Str, token: Str, item: Str) {
  if edit carts.get(site, token) is some(cart) { cart.push(item) }
}

fn main() {
  var carts = Carts.new(budget: 10)
  carts.set_owner("shop", share: 10)
  for token in ["t1", "t2"] {
    _ = carts.insert("shop", token, [], weight: 1, lifetime: 3600)
  }

  for item in ["tea", "coffee", "milk"] { add_item(edit carts, 60, "shop", "t1", item) }
}
