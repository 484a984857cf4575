fn on_a_line(places: [Int], limit: RepresentativeCount?, spacing: Spacing) -> Thinning {
  thin(places.size, limit, spacing, (a, b) => F64((places[a] - places[b]).abs()))
}

test "of two items that are equally far, the earlier is chosen" {
  expect on_a_line([0, 5, -5], 2, 0.0)
    == Thinning { representative_of_item: [0, 1, 0], spread: 5.0 }
}

test "of two representatives that are equally near, the earlier in the list stands for an item" {
  // Item 2 is chosen before item 1.
  expect on_a_line([0, 6, 10, 8], 3, 0.0).representative_of_item == [0, 1, 2, 1]
}

test "the largest limit is as good as none" {
  expect on_a_line([3, 3, 4], Int.max_value(), 0.0).representative_of_item == [0, 0, 2]
}

// Works out each choice afresh from a table of every distance.
fn plain_thinning(apart: [List<F64>], limit: Int?, spacing: F64) -> Thinning {
  items = List.filled_by(apart.size, item => item)
  var chosen = items.first_items(1).list()
  loop {
    own = items.map(item => {
      chosen.min_by(each => (each != item, apart[item][each], each)) else panic("one is chosen")
    })

    away = items.map(item => apart[item][own[item]])
    is_at_limit = limit is some(most) and chosen.size >= most
    if (is_at_limit or away.all(each => each <= spacing)) and not away.has(F64.infinity()) {
      return Thinning { representative_of_item: own, spread: away.max_by(each => each) else 0.0 }
    }

    chosen.push(items.min_by(item => (-away[item], item)) else panic("an item is too far"))
  }
}

const choices = [0.0, -0.0, 1e-12, 1.0, 2.0, 3.0, F64.max_value(), F64.infinity()]

type Pick = Int where 0 <= it < 8
type Row = List<Pick> where 1 <= it.size <= 12
type Rows = List<Row> where it.size <= 12
type Few = Int where 1 <= it <= 8

test "thinning matches the definition, for any table of distances" (
  rows: Rows,
  limit: Few?,
  pick: Pick,
) {
  apart = List.filled_by(rows.size, a => List.filled_by(rows.size, b => {
    row = rows[max(a, b)]
    if a == b { 0.0 } else { choices[row[min(a, b) % row.size]] }
  }))

  spacing = Spacing.of(choices[pick]) else 0.0
  found = thin(rows.size, limit.map(most => RepresentativeCount(most)), spacing, (a, b) => {
    expect a != b
    apart[a][b]
  })

  expect found == plain_thinning(apart, limit.map(most => Int(most)), spacing)
}

test "the shortlist is in the list's order, and counts the items that each stands for" {
  expect shortlist_of([0, 4, 2, 4, 4, 0])
    == Shortlist { items: [0, 2, 4], weights: [2, 1, 3], stand_ins: [0, 2, 1, 2, 2, 0] }
}
