// The shop that most tests begin with, and what they add to it. It has no more than they all need,
// since a simulation tries fewer orders of a race if each run is longer.
import server/scenarios { Reply }
import ../main
import ./requests {
  Entry, Handled, Party, accept, add_body, add_entry, add_party, add_premises, allocate, deliver_on,
  enter_batch, handled, id_of, november, place_order, staff, steps_of, verify,
}

with main

pub fn certify(entry: Entry) -> Int {
  id = id_of(add_entry(entry))
  expect verify(id).status() == 200
  id
}

// Premises, and their entry of a certificate from HMC for lamb throughout 2026.
pub data Site { id: Int, entry: Int }

pub fn Site.storage(self, first: Int, last: Int) -> Handled { handled("storage", @id, first, last) }

// Sam is a supplier, Noor is a caterer who accepts only HMC, and the Abattoir holds HMC's A-17.
pub data Shop { sam: Party, noor: Party, hmc: Int, hfa: Int, abattoir: Site }

pub fn open_shop() -> Shop {
  (hmc, hfa, id) = (add_body("HMC"), add_body("HFA"), id_of(add_premises("Abattoir")))
  (sam, noor) = (add_party("sam", :supplier), add_party("noor", :customer))
  _ = accept(noor, [hmc])
  abattoir = Site { id, entry: certify(Entry { body_id: hmc, premises_id: id }) }
  Shop { sam, noor, hmc, hfa, abattoir }
}

// The details of the Abattoir's entry, apart from those that are given.
pub fn Shop.entry(
  self,
  number: Str = "A-17",
  meats: [Str] = ["lamb"],
  body: Int? = none,
  premises: Int? = none,
) -> Entry {
  Entry {
    body_id: body else @hmc,
    premises_id: premises else @abattoir.id,
    number,
    meats: meats.map(meat => "{meat}"),
  }
}

pub fn Shop.add_site(self, name: Str, number: Str = "A-17", is_verified: Bool = true) -> Site {
  id = id_of(add_premises(name))
  details = @entry(number, premises: id)
  Site { id, entry: if is_verified { certify(details) } else { id_of(add_entry(details)) } }
}

// ## Batches

// A batch whose only step is its slaughter.
pub fn Shop.slaughter(self, meat: Str = "lamb", day: Int = 2, premises: Int? = none) -> Int {
  at = premises else @abattoir.id
  id_of(enter_batch(@sam, "{meat} {at}", [handled("slaughter", at, day, day)], meat))
}

// Lamb that's slaughtered at the Abattoir on the first day, and stored through the last. It stays
// there, unless another site is given.
pub fn Shop.add_batch(self, first: Int, last: Int, stored_at: Site? = none) -> Int {
  storage = (stored_at else @abattoir).storage(first, last)
  steps = [handled("slaughter", @abattoir.id, first, first), storage]
  id_of(enter_batch(@sam, "L{first}-{last}", steps))
}

// Adds the Store, which holds HMC's S-1, and a batch that's kept there from the 2nd to the 5th.
pub fn Shop.stock_store(self) -> (Site, Int) {
  store = @add_site("Store", "S-1")
  (store, @add_batch(2, 5, stored_at: store))
}

// ## Orders

pub fn filled_order(customer: Party, batch: Int, meat: Str = "lamb") -> Int {
  order = place_order(customer, meat)
  expect allocate(order, batch).status() == 200
  order
}

pub fn delivered_order(customer: Party, batch: Int, day: Int, meat: Str = "lamb") -> Int {
  order = filled_order(customer, batch, meat)
  expect deliver_on(order, november(day)).status() == 200
  order
}

// Delivers it on its batch's last day, so that every step counts in full.
pub fn deliver(order: Int) -> Reply {
  steps = steps_of(staff().get("/orders/{order}").int_at("batch_id"))
  deliver_on(order, steps.map(step => step.last_day).max() else panic("a batch has steps"))
}
