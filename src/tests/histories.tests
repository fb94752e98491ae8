// Runs generated histories on both the server and the model.
import server/db
import ../database
import ../main
import ./direct_sql { rule_against, rule_against_delivering }
import ./model {
  Action, Added, Early, Few, Number, Pick, Place, busy_model, days_between, end_of_month,
}
import ./requests { november, with_server }

with main

type Actions = List<Action> where it.size <= 24

test "offers and notices agree with the model" (actions: Actions) {
  set_time_limit(5m)
  with_server(() => {
    var model = busy_model()
    for action in actions {
      model.act(action)
      model.check_offers()
      model.check_notices()
      model.check_withdrawals()
    }

    model.check_suspensions()
    model.check_orders()
    model.check_database()
  })
}

data Suspended { certificate: Pick, from: Early, to: Early?, entry_only: Bool }
data Amended { suspension: Pick, lifted_on: Early? }

// An order is only handed on after several suspensions, which the test above seldom draws. So this
// one begins with five, and then gives coverage back.
test "orders are handed on as in the model" (
  suspended: [Suspended; 5],
  amended: [Amended; 4],
  verifies_on_turn: [Early; 2],
) {
  set_time_limit(5m)
  with_server(() => {
    var model = busy_model()
    pending = [0, 1, 2, 3, 4, 5].filter(at => not model.certificates[at].is_verified)
    for new in suspended {
      model.act(:suspend(new.certificate, new.from, new.to, new.entry_only))
    }

    for turn, change in amended {
      for at, certificate in pending {
        if verifies_on_turn[at] != turn + 1 { continue }
        model.act(:verify(certificate))
        model.check_notices()
      }

      model.act(match change.lifted_on {
        some(last) => :lift(change.suspension, last)
        none => :rescind(change.suspension)
      })

      model.check_notices()
    }
  })
}

data Reentered { number: Number, from: Early, to: Early, is_verified: Bool }

// Each entry is for HMC at the abattoir, whose first certificate every batch relies on.
test "a certificate's entries are suspended together, as in the model" (
  entries: [Reentered; 3],
  suspended: [Suspended; 2],
) {
  set_time_limit(5m)
  with_server(() => {
    var model = busy_model()
    for turn, entry in entries {
      model.act(:certify(0, 0, entry.number, entry.from, entry.to, :no_cutting, entry.is_verified))
      if suspended.get(turn) is some(new) {
        at = [0, model.certificates.size - 1][new.certificate % 2]
        model.act(:suspend(at, new.from, new.to, new.entry_only))
      }

      model.check_offers()
      model.check_notices()
    }

    model.check_suspensions()
    model.check_database()
  })
}

data Switched { customer: Few, first_body: Bool, second_body: Bool }

// HFA's main certificates are verified last, so an order may have no coverage to lose until then.
test "notices follow a customer's changes of bodies, as in the model" (
  turns: [(Switched, Suspended); 4],
  delivered: Pick,
  rescinded: Pick,
) {
  set_time_limit(5m)
  with_server(() => {
    var model = busy_model()
    var actions: List<Action> = [:deliver(delivered, none)]
    for (switch, new) in turns {
      actions.push(:suspend(new.certificate, new.from, new.to, new.entry_only))
      actions.push(:accept(switch.customer, switch.first_body, switch.second_body))
    }

    actions.extend([:verify(3), :verify(5), :rescind(rescinded)])
    for action in actions {
      model.act(action)
      model.check_notices()
    }

    model.check_orders()
  })
}

// Half of the orders are delivered between two suspensions, and the rest are tried behind the
// server's back.
test "a delivery goes by its day, as in the model" (days: [Early; 10], suspended: [Suspended; 2]) {
  set_time_limit(5m)
  with_server(() => {
    var model = busy_model()
    [first, second] = suspended
    model.act(:suspend(first.certificate, first.from, first.to, first.entry_only))
    for at in [0, 3, 4, 7, 8] { model.act(:deliver(at, days[at] - 1)) }
    model.act(:suspend(second.certificate, second.from, second.to, second.entry_only))
    model.check_notices()
    model.check_orders()

    for at in [1, 2, 5, 6, 9] {
      order = model.orders[at]
      expect (rule_against_delivering(order.id, november(days[at])) is none)
        == (model.as_delivered(order, days[at]) is not none)
    }
  })
}

// The Chiller's certificate is verified late, so a step there leaves no coverage to lose until
// then. Each turn is for one of the first three batches, and one of its two orders.
test "notices follow added steps, as in the model" (
  shop_suspended_from: Early,
  turns: [(Place, Added, Few, Pick, Suspended); 3],
  rescinded: Pick,
) {
  set_time_limit(5m)
  with_server(() => {
    var model = busy_model()
    var actions: List<Action> = [
      :certify(0, 2, :usual, 1, 6, :everything, false),
      :suspend(6, shop_suspended_from, none, false),
    ]
    for (batch, step, customer, day, new) in turns {
      actions.push(:add_step(batch, step))
      actions.push(:deliver(batch * 2 + customer, day))
      actions.push(:suspend(new.certificate, new.from, new.to, new.entry_only))
    }

    actions.extend([:verify(6), :add_step(4, turns[0].1), :rescind(rescinded)])
    for action in actions {
      model.act(action)
      model.check_notices()
    }

    model.check_offers()
    model.check_orders()
  })
}

data Mended { is_delivered_first: Bool, taken_back: Place, added: [Added; 2], day: Pick? }

// Every turn is on the first batch, so that one position holds several steps in turn, and has an
// order of its own. The Chiller's certificate is verified late.
test "orders and lines keep their steps as others are taken back, as in the model" (
  turns: [(Mended, Suspended); 3],
  rescinded: Pick,
) {
  set_time_limit(5m)
  with_server(() => {
    var model = busy_model()
    model.act(:certify(0, 2, :usual, 1, 6, :everything, false))
    var actions = List<Action>()
    for turn, (mended, new) in turns {
      order = [4, 7, 8][turn]
      actions.push(:allocate(order, 0))
      if mended.is_delivered_first { actions.push(:deliver(order, mended.day)) }
      actions.extend(List.filled(mended.taken_back, Action.take_back(0, none)))
      actions.extend(mended.added.map(step => Action.add_step(0, step)))
      actions.push(:suspend(new.certificate, new.from, new.to, new.entry_only))
      actions.extend([:take_back(0, none), :deliver(order, mended.day)])
    }

    actions.extend([:verify(6), :rescind(rescinded)])
    for action in actions {
      model.act(action)
      model.check_notices()
    }

    model.check_offers()
    model.check_orders()
    model.check_database()
  })
}

// Each of the premises has a number in two spellings, and a suspension of it on a day that no batch
// was there, so the upgrade has to judge every order. It's run again, on a database that has had
// it.
test "an upgrade lists the orders that stored suspensions are owed, as in the model" (
  turns: [Mended; 3],
  switch: Switched,
  suspended: [Suspended; 4],
  rescinded: Pick,
) {
  set_time_limit(5m)
  with_server(() => {
    var model = busy_model()
    model.act(:certify(0, 2, :usual, 1, 6, :everything, true))
    for premises in 0..3 {
      model.act(:certify(0, premises, :repunctuated, 2, 5, :no_cutting, true))
    }

    for turn, mended in turns {
      order = [4, 7, 8][turn]
      model.act(:allocate(order, 0))
      if mended.is_delivered_first { model.act(:deliver(order, mended.day)) }
      for _ in 0..mended.taken_back { model.act(:take_back(0, none)) }
      for step in mended.added { model.act(:add_step(0, step)) }
    }

    model.act(:deliver(3, turns[0].day))
    model.act(:accept(switch.customer, switch.first_body, switch.second_body))
    model.act(:suspend(rescinded, 1, none, false))
    model.act(:rescind(0))
    for at in [0, 2, 6] {
      model.store_suspension(at, [end_of_month], entry_only: false)
    }

    for new in suspended {
      days = days_between(new.from, new.to else end_of_month)
      model.store_suspension(new.certificate % model.certificates.size, days, new.entry_only)
    }

    for statement in database.list_orders_by_number_key.statement().statements() {
      expect rule_against(db.unchecked(statement)) is none
    }

    model.update_notices()
    model.check_notices()

    // Each line has to have kept its own steps.
    for at in 0..model.suspensions.size { model.act(:rescind(at)) }
    model.check_notices()
  })
}
