import ./test_logs { session_of }

fn sample_log(messages: Int, seed: Int) -> Text {
  var log = ""
  write(messages, seed, text => log.add(text))
  log
}

test "a sample has one gap and one overfill, and its book is never crossed outside the gap" {
  history = session_of(sample_log(2000, each(1, 2)))
  expect history.gaps.map(gap => gap.lost_count) == [20]
  expect history.conflicts.map(conflict => conflict.kind) == [:overfill]
  for stretch in history.stretches {
    (some(buy), some(sell)) = (stretch.best_buy, stretch.best_sell) else continue
    expect stretch.is_in_gap or buy < sell
  }
}

test "even a tiny sample is a valid log" { _ = session_of(sample_log(each(1..12), 1)) }
