// parity POOL COMMAND
//
// Reads the command line, opens the pool as the command needs it, and turns failures into messages.
import cli
import io
import settings
import ./add { NewDrive }
import ./drive { Capacity, Name }
import ./messages { Refusal, warn }
import ./pool { Pool }

// Lays parity over drives of any sizes, so that a whole location can be lost.
data Arguments {
  pool: cli.File,  // the folder that holds the simulated drives
  command: Command,
}

type Command =
  | add(drive: Text, capacity: Text)  // add a drive, as in: add home/red 4TB

Arguments is cli.Cli { pool as "POOL", command as "COMMAND" }

table BadArgument | message: LogLine {
  drive           | "DRIVE has to be LOCATION/NAME, written with a to z, digits, - and _"
  capacity        | "CAPACITY has to be a size from 100kB to 1PB, such as 500GB"
}

fn parse_drive(label: Str, capacity: Str) -> NewDrive {
  (location, some(name)) = label.cut('/') else fail BadArgument.drive
  bytes = settings.SizeBase.decimal.parse_size(capacity) else fail BadArgument.capacity
  NewDrive {
    location: Name.of(location) else fail BadArgument.drive,
    name: Name.of(name) else fail BadArgument.drive,
    capacity: Capacity.of(bytes) else fail BadArgument.capacity,
  }
}

// Returns whether all is well.
fn run(root: Path, command: Command) -> Bool {
  match command {
    :add(label, capacity) => {
      new = parse_drive(label, capacity)
      io.make_folders(root)
      _lock = io.lock("{root}/")
      var pool = Pool.open(root, :writing)
      pool.check_all_ready()
      add.run(edit pool, new)
      true
    }
  }
}

fn main() -> u8 {
  arguments = cli.read<Arguments>("parity") catch e { return cli.report(e) }
  is_well = run(arguments.pool.path(), arguments.command) catch failure {
    match failure {
      BadArgument(bad) => return cli.report(cli.invalid("parity", bad.message))
      Refusal(refusal) => warn(refusal.message)
      io.Error(error) => warn(error.unquoted())
    }

    false
  }

  if is_well { 0 } else { 1 }
}
