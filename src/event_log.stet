// Reads the event log, a line at a time. README.md describes the format.
import json { Json }
import ./market { Order, Price, Quantity, Side }
import ./session_time { Time }

pub type Event =
  | add(id: Text, order: Order)
  | change(id: Text, order: Order)  // The order's new price and the quantity that now waits.
  | cancel(id: Text)
  | fill(id: Text, traded: Order)  // The waiting order's side, and the trade's price and quantity.
  | snapshot(orders: Map<Text, Order>)

// The order that the event names.
pub fn Event.id(self) -> Str? {
  match self {
    :add(id, _) | :change(id, _) | :cancel(id) | :fill(id, _) => id
    :snapshot(_) => none
  }
}

pub data Message { sequence: Int, time: Time, event: Event }

// This is only for its fingerprint, and is never saved.
pub Message is Json

pub table Problem | message: LogLine {
  not_utf8        | "the line isn't UTF-8"
  bad_message     | "expected SEQUENCE TIME, and then add, change, cancel, fill or snapshot"
  bad_sequence    | "expected a sequence number, which is a whole number from 0 up"
  bad_time        | "expected a time such as 09:30:00 or 09:30:00.000125"
  bad_order       | "expected ID SIDE PRICE QUANTITY"
  bad_cancel      | "expected just an ID after cancel"
  bad_side        | "expected buy or sell"
  bad_price       | "expected a price in whole ticks, of at most 18 digits"
  bad_quantity    | "expected a quantity, which is a whole number from 1 to 2^63 - 1"
  bad_count       | "expected just the number of orders after snapshot"
  short_snapshot  | "the snapshot has fewer orders than it announced"
  repeated_id     | "the snapshot lists this order twice"
  stray_order     | "this order isn't one that a snapshot announced"
}

// A snapshot whose orders are still being read.
data OpenSnapshot { sequence: Int, time: Time, count: Int, orders: Map<Text, Order> }

pub type Parser { snapshot: OpenSnapshot? }

pub fn Parser.new() -> Parser { Parser { snapshot: none } }

pub fn Parser.is_between_messages(self) -> Bool { @snapshot is none }

pub fn is_blank_or_comment(line: [u8]) -> Bool {
  first_word = line.words().first() else return true
  first_word.starts_with("#")
}

// Returns the message that this line completes, if it completes one.
pub fn Parser.read_line(edit self, line: [u8]) -> Message? {
  if is_blank_or_comment(line) { return none }

  text = line.utf8() else fail Problem.not_utf8
  words = text.words().list()
  if words[0] == "order" {
    @add_to_snapshot(words[1..])
    return @take_full_snapshot()
  }

  if @snapshot is not none { fail Problem.short_snapshot }
  [sequence_text, time_text, kind, ..] = words else fail Problem.bad_message
  sequence = parse_count(sequence_text) else fail Problem.bad_sequence
  time = session_time.parse(time_text) else fail Problem.bad_time
  if kind != "snapshot" {
    return Message { sequence, time, event: parse_event(kind, words[3..]) }
  }

  [count_text] = words[3..] else fail Problem.bad_count
  count = parse_count(count_text) else fail Problem.bad_count
  @snapshot = OpenSnapshot { sequence, time, count, orders: Map() }
  @take_full_snapshot()
}

// Fails if the log ended in the middle of a snapshot.
pub fn Parser.finish(self) {
  if @snapshot is not none { fail Problem.short_snapshot }
}

fn Parser.add_to_snapshot(edit self, fields: [Str]) {
  edit snapshot = @snapshot else fail Problem.stray_order
  (id, order) = parse_order(fields)
  if snapshot.orders.has(id) { fail Problem.repeated_id }
  snapshot.orders[id] = order
}

fn Parser.take_full_snapshot(edit self) -> Message? {
  if @snapshot is some(open) and open.orders.size < open.count { return none }
  full = try @snapshot.take()
  Message { sequence: full.sequence, time: full.time, event: :snapshot(take full.orders) }
}

fn parse_event(kind: Str, fields: [Str]) -> Event {
  match kind {
    "add" => {
      (id, order) = parse_order(fields)
      :add(id, order)
    }
    "change" => {
      (id, order) = parse_order(fields)
      :change(id, order)
    }
    "fill" => {
      (id, traded) = parse_order(fields)
      :fill(id, traded)
    }
    "cancel" => {
      [id] = fields else fail Problem.bad_cancel
      :cancel(id)
    }
    else => fail Problem.bad_message
  }
}

fn parse_order(fields: [Str]) -> (Text, Order) {
  [id, side_text, price_text, quantity_text] = fields else fail Problem.bad_order
  side = Side.from_name(side_text) else fail Problem.bad_side
  price = parse_price(price_text) else fail Problem.bad_price
  quantity = parse_quantity(quantity_text) else fail Problem.bad_quantity
  (id, Order { side, price, quantity })
}

fn parse_price(text: Str) -> Price? { Price.of(try text.to_int()) }

fn parse_quantity(text: Str) -> Quantity? { Quantity.of(try parse_count(text)) }

fn parse_count(text: Str) -> Int? { Int.of(try text.to_u64()) }
