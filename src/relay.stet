// Keeps lamps/orders.json up to date, and knows which orders the relay really has.
import io
import ./folder_lock
import ./greenhouse { Lamp }
import ./orders { Orders }
import ./panel { Panel }

// Which orders the file has after an attempt to save them.
type Outcome = new_orders | old_orders | unknown

pub type Relay {
  folder: Path,
  // The minutes that will count once they've ended. A save that fails leaves the earlier ones.
  pub readonly in_force: Orders,
  // What the last save wrote, if it went well.
  saved: Orders? = none,
  pub readonly problem: Text? = none,
}

pub fn Relay.new(folder: Path, now: Moment) -> Relay {
  Relay { folder, in_force: Orders.all_off(now) }
}

// This reaches the disk once a minute, when the orders change, and at each call after a failure.
// Credit the minutes that had ended by `now` first, since it forgets the orders that it replaces.
pub fn Relay.follow(edit self, panel: Panel, now: Moment) {
  orders = Orders.of(panel, now)
  if @saved == orders { return }

  match @try_saving(orders, panel.house.lamps) {
    :new_orders => @in_force = orders.taking_over_from(@in_force, saved_at: Clock.now())
    :old_orders => {}
    :unknown => @in_force = orders.taking_over_from(@in_force, saved_at: none)
  }

  @saved = if @problem is none { orders } else { none }
}

// Names no lamp, as the panel stops. The last orders stay in `in_force`, to be credited afterward.
pub fn Relay.switch_off(edit self, now: Moment) { _ = @try_saving(Orders.all_off(now), []) }

// A save can fail after the new file has taken the old one's place, so a failure is looked into.
fn Relay.try_saving(edit self, orders: Orders, lamps: [Lamp]) -> Outcome {
  path: Path = "{@folder}/orders.json"
  contents = orders.file(lamps)
  @problem = none
  folder_lock.hold(@folder, has_relay: true) catch e {
    @problem = "Can't switch the lamps: {e}."
    return :old_orders
  }

  io.save(path, contents) catch e {
    @problem = "Can't switch the lamps: {e}."
    found = io.read(path) catch _ { return :unknown }
    return if found == contents { :new_orders } else { :old_orders }
  }

  :new_orders
}
