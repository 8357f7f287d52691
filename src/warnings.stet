// Finds what's allowed in a definition, but could mislead someone about a delivery.
import ./definition { Definition }
import ./ranking { Status }

fn is_delivery(statuses: Definition, status: Status) -> Bool { statuses.means(status, :delivered) }

// Returns the first pair of statuses for which the test holds.
fn find_pair(count: Size, is_wanted: fn(Status, Status) -> Bool) -> (Status, Status)? {
  for a in 0..count {
    for b in 0..count {
      if is_wanted(a, b) { return (a, b) }
    }
  }

  none
}

pub fn of(statuses: Definition) -> List<Text> {
  order = statuses.order
  var warnings = List<Text>()
  if not statuses.can_deliver() {
    warnings.push("no status means delivered, so no message ever will be")
  }

  invented = find_pair(order.count(), (a, b) => {
    not is_delivery(statuses, a)
      and not is_delivery(statuses, b)
      and is_delivery(statuses, order.combine(a, b))
  })

  if invented is some((a, b)) {
    pair = "{statuses.name(a)} and {statuses.name(b)}"
    combined = statuses.name(order.combine(a, b))
    warnings.push(
      "{pair} combine into {combined}, so a part can be delivered with no receipt that says so"
    )
  }

  retracted = find_pair(order.count(), (high, low) => {
    order.covers(high, low) and is_delivery(statuses, low) and not is_delivery(statuses, high)
  })

  if retracted is some((high, low)) {
    pair = "{statuses.name(high)} supersedes {statuses.name(low)}"
    warnings.push("{pair}, so a delivered message can stop being delivered")
  }

  warnings
}
