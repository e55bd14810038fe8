// Three rows. In the first two, each data column holds the file that has its number.
fn filled(width: Size) -> Stripe {
  var stripe = Stripe.new()
  stripe.reshape(width, 3)
  for index, edit column in stripe.columns {
    column.bytes.fill(0xee)  // A reused buffer isn't blank.
    if index == parity_column { continue }
    for row in 0..2 {
      column.store(row, "photo {index}, part {row}", Owner {
        file: index,
        key: u64(index * 9 + row),
      })
    }
  }

  stripe.clear_free()
  stripe.set_parity()
  for edit column in stripe.columns { column.is_changed.fill(false) }
  stripe
}

fn Stripe.contents(self) -> List<List<u8>> { @columns.map(column => column.bytes) }

test "any one column comes back, and only it is rewritten" {
  width = each(2..6)
  gone = each(0..width)
  var stripe = filled(width)
  stripe.columns[gone].bytes.fill(0)

  expect stripe.recover().is_empty()
  stripe.balance()
  expect stripe.contents() == filled(width).contents()
  for index, column in stripe.columns {
    expect column.changed_runs() == if index == gone { [(0, 2)] } else { [] }
  }
}

test "damage in different rows of different columns is mended" {
  var stripe = filled(3)
  stripe.columns[0].bytes[5] ^= 1
  stripe.columns[2].bytes[block.size + 5] ^= 1
  expect stripe.recover().is_empty()
  expect stripe.contents() == filled(3).contents()
}

test "a removed file's blocks still serve its neighbors" {
  var stripe = filled(3)
  stripe.columns[2].owners.fill(none)
  stripe.columns[0].bytes.fill(0)
  expect stripe.recover().is_empty()
}

test "two lost columns are reported, and one that turns up later brings back the other" {
  var stripe = filled(4)
  stripe.columns[0].bytes.fill(0)
  stripe.columns[3].bytes.fill(0)
  expect stripe.recover().keys() == [0, 3]
  stripe.balance()

  found = each(0, 3)
  stripe.columns[found].bytes = filled(4).columns[found].bytes
  expect stripe.recover().is_empty()
  expect stripe.contents() == filled(4).contents()
}

test "a file that outlives its neighbors is protected again" {
  var stripe = filled(4)
  stripe.columns[0].bytes.fill(0)
  stripe.columns[each(1, 3)].bytes.fill(0)
  _ = stripe.recover()
  stripe.balance()

  stripe.columns[2].bytes.fill(0)
  expect not stripe.recover().has(2)
}

test "with no parity, damage is found but not mended" {
  var stripe = filled(1)
  stripe.columns[0].bytes[0] ^= 1
  expect stripe.recover().keys() == [0]
}
