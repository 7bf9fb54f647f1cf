// A plain model of the list of odd moments, written from the table in README.md.
import ./session_time
import ./test_logs { Action, Held, is_doubtful_at, orders_at }
import ./test_scenes { Scene, between_opening_and_close }

// A line of the list. One for a single message has its own time as `until`.
pub data Listed { time: Int, until: Int, sequence: Int, kind: Text, details: Text }

pub fn Listed.text(self) -> Text {
  "{session_time.format(@time)} {@sequence} {@kind} {@details}"
}

fn Listed.touches(self, start: Int, end: Int) -> Bool {
  start <= @time < end or max(@time, start) < min(@until, end)
}

const kinds: List<Text> = [
  "gap", "conflict", "off-price", "out-of-turn", "crossed", "wide", "no-buy", "no-sell",
]

// The lines that touch the times from `start`, up to but not including `end`.
pub fn lines_in(scene: Scene, start: Int, end: Int) -> List<Listed> {
  var lines = gap_lines(scene) + message_lines(scene)
  for kind in kinds[4..] { lines.append(period_lines(scene, kind)) }
  lines
    .filter(line => line.touches(start, end))
    .sorted_by(line => (line.time, line.sequence, kinds.find(line.kind) else panic("it's a kind")))
}

// The number of the message that comes after the first snapshot and `count - 1` lines.
fn sequence_of(scene: Scene, count: Int) -> Int {
  1 + count + scene.lines[..count].count(line => line.loss == :lost_before)
}

fn until_text(scene: Scene, until: Int) -> Text {
  is_ended = scene.beats().any(beat => scene.scale().time(beat) == until)
  if is_ended { "until {session_time.format(until)}" } else { "until the end" }
}

const ever = Int.max_value()

fn gap_lines(scene: Scene) -> List<Listed> {
  var lines = List<Listed>()
  outages = scene.outages()
  for index, line in scene.lines {
    if line.loss != :lost_before or is_doubtful_at(scene.lines[..index], ever) { continue }
    outage = outages[lines.size]
    lines.push(Listed {
      time: outage.start,
      until: outage.end,
      sequence: sequence_of(scene, index) + 1,
      kind: "gap",
      details: "{until_text(scene, outage.end)}, {outage.lost} lost",
    })
  }

  lines
}

fn message_lines(scene: Scene) -> List<Listed> {
  var lines = List<Listed>()
  for index, line in scene.lines {
    earlier = scene.lines[..index]
    if line.loss == :lost_before or is_doubtful_at(earlier, ever) { continue }
    (time, sequence) = (scene.scale().time(scene.beats()[index + 1]), sequence_of(scene, index + 1))
    for (kind, details) in faults(scene, orders_at(earlier, ever), line.action) {
      lines.push(Listed { time, until: time, sequence, kind, details })
    }
  }

  lines
}

fn conflict(orders: [Held], action: Action) -> Text? {
  match action {
    :snapshot(listed) => {
      is_same = orders.size <= 1 and orders.first() == listed
      if is_same { none } else { "is a snapshot that differs from the replayed book" }
    }
    :add(held) => {
      if orders.all(order => order.id != held.id) { return none }
      "order {held.id.name}, adds an order that's already waiting"
    }
    :cancel(id) => {
      if orders.any(order => order.id == id) { return none }
      "order {id.name}, names an order that isn't waiting"
    }
    :change(held) | :fill(held) => {
      order = orders.first_where(one => one.id == held.id)
        else return "order {held.id.name}, names an order that isn't waiting"
      if order.side != held.side {
        return "order {held.id.name}, names an order that's waiting on the other side"
      }

      if action is :change(_) or held.quantity <= order.quantity { return none }
      "order {held.id.name}, fills more than is waiting"
    }
  }
}

// The kind and details of each line that a message gets.
fn faults(scene: Scene, orders: [Held], action: Action) -> List<(Text, Text)> {
  if conflict(orders, action) is some(words) { return [("conflict", words)] }
  :fill(filled) = action else return []

  scale = scene.scale()
  price = orders.filter(order => order.id == filled.id)[0].price
  rivals = orders.filter(order => order.side == filled.side).map(order => order.price).sorted()
  best = if filled.side == :buy { rivals[rivals.size - 1] } else { rivals[0] }
  named = "order {filled.id.name} at {scale.price(price)}"
  var found = List<(Text, Text)>()
  if filled.price != price {
    found.push(("off-price", "{named}, filled at {scale.price(filled.price)}"))
  }

  if best != price {
    found.push(("out-of-turn", "{named}, best was {scale.price(best)}"))
  }

  found
}

pub fn is_in_state(kind: Str, buy: Int?, sell: Int?, spread: Int?) -> Bool {
  match (kind, buy, sell) {
    ("no-buy", none, _) | ("no-sell", _, none) => true
    ("crossed", some(bid), some(ask)) => bid >= ask
    ("wide", some(bid), some(ask)) => spread is some(least) and ask >= bid + least
    else => false
  }
}

fn period_lines(scene: Scene, kind: Str) -> List<Listed> {
  (states, spread) = (scene.states(), scene.spread())
  between = between_opening_and_close(states)
  var lines = List<Listed>()
  for run in states.split_where(state => {
    state.is_doubtful or not is_in_state(kind, state.best(:buy), state.best(:sell), spread)
  }) {
    if run.is_empty() { continue }
    if kind != "crossed" and not run.any(state => between.has(state)) { continue }

    (time, until) = (run[0].start, run[run.size - 1].end)
    begun = scene.beats().count(beat => scene.scale().time(beat) <= time)
    var details = until_text(scene, until)
    differences = run.filter_map(state => ((try state.best(:buy)) - (try state.best(:sell))).abs())
    if differences.max() is some(most) { details.add(", by up to {most}") }
    lines.push(Listed { time, until, sequence: sequence_of(scene, begun - 1), kind, details })
  }

  lines
}
