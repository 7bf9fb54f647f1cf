import ./session { Period }

type Total = Int where it >= 0
type Length = Int where 1 <= it <= 5
data Spell { total: Total, length: Length, is_in_gap: Bool }

fn usual_of(spells: [Spell]) -> Int {
  usual_total(spells.map(spell => Stretch {
    sequence: 1,
    period: Period { start: 0, end: spell.length },
    waiting: spell.total,
    best_buy: none,
    best_sell: none,
    is_in_gap: spell.is_in_gap,
  }))
}

test "the usual total is the lower median of the nanoseconds outside gaps" (spells: List<Spell>) {
  trusted = spells.filter(spell => not spell.is_in_gap)
  totals = trusted.flat_map(spell => List.filled(spell.length, Int(spell.total))).sorted()
  expect usual_of(spells) == if totals.is_empty() { 0 } else { totals[(totals.size - 1) / 2] }
}

test "the usual total is exact among neighboring totals, at the edge of a band or of an Int" {
  least = each(0, 1022, 65_534, 65_535, 65_536, (1 << 32) - 1, Int.max_value() - 2)
  usual = each(0..3)
  spells = List.filled_by(3, n => Spell {
    total: least + n,
    length: if n == usual { 3 } else { 1 },
    is_in_gap: false,
  })

  expect usual_of(spells) == least + usual
}
