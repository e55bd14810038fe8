// The `add` command.
import ./catalog { Catalog }
import ./drive { Capacity, Name }
import ./messages { Refusal }
import ./pool { Pool }

pub data NewDrive { location: Name, name: Name, capacity: Capacity }

pub fn run(edit pool: Pool, new: NewDrive) -> Bool {
  label = "{new.location}/{new.name}"
  if pool.catalog.layout.find(label) is not none { fail Refusal("the pool already has {label}") }

  var layout = pool.catalog.layout
  layout.add(new.location, new.name, new.capacity)
  pool.attach(layout.drives[layout.drives.size - 1])
  pool.commit(Catalog { ..pool.catalog, layout })
  Console.print("Added {label}.")
  true
}
