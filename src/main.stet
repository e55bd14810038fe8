// parity POOL COMMAND
//
// Reads the command line, opens the pool as the command needs it, and turns failures into messages.
import cli
import io
import settings
import ./add
import ./check
import ./device { Device }
import ./drive { Capacity, Drive, Name, is_name }
import ./get
import ./health { Health, Unreadable }
import ./messages { Refusal, warn }
import ./pool { Access, Pool }
import ./protect
import ./put
import ./rebuild
import ./remove
import ./repair
import ./replacing
import ./report
import ./sources { Folder }
import ./takeover
import ./windows
import ./writing

// Blocks and records are written only by the functions that check that they fit. Blocks also have
// to go through one that requires their rows to XOR to zero.
claim never uses io.File.write_at except [Device.write]
claim never uses io.save except [Device.save_record, Device.format]
claim never uses Device.write except [windows.write_back, windows.write_newcomer]
claim never uses windows.write_newcomer except [takeover.fill]

// No block of the pool's is written until every drive's record says that the parity may have
// changed.
claim before windows.write_back(_, _, _) { Pool.renew_records returned _ }

// Only a rebuild or a replace changes a pool while a drive isn't ready, or a write is still to be
// undone.
claim before writing.write_pieces(_, _, _) {
  (Health.check_all_ready returned _ and writing.roll_back returned _) or Pool.switch_to returned _
}

claim before Pool.commit(_, _, _) {
  (Health.check_all_ready returned _ and writing.roll_back returned _)
    or (Pool.prepare_rebuild returned _ and repair.mend_rows returned _)
    or (Health.check_up_to_date returned _ and takeover.fill returned _)
}

// A drive stays faulty until a rebuild has mended it, and has recorded which files it couldn't.
claim never uses Device.remove_marks except [Pool.clear_marks]

claim before Pool.clear_marks(_, _) {
  Pool.prepare_rebuild returned _ and repair.mend_rows returned _ and Pool.commit returned _
}

// Lays parity over drives of any sizes, so that a whole location can be lost.
data Arguments {
  pool: cli.File,  // the folder that holds the simulated drives
  command: Command,
}

type Command =
  | add(drive: Text, capacity: Text)  // add a drive, as in: add home/red 4TB
  | plan(drive: Text, capacity: Text)  // show what adding a drive would change, and copy
  | status  // show the drives, the groups and how much space is protected
  | put(paths: Paths, put.Options)  // store files and folders
  | list  // list the files, and how safe each is
  | get(names: List<Text>, Get)  // restore files and folders, or everything if none is named
  | remove(names: Names)  // remove files and folders from the pool
  | protect  // move unprotected files into free protected space
  | check  // read everything, and say what's damaged or lost
  | rebuild(rebuild.Options)  // replace missing drives, and mend damaged blocks
  // retire drives, as in: replace home flat/big 8TB
  | replace(old: Text, new: Pairs, replacing.Options)

data Get {
  to: cli.File,  // the folder to restore them into
}

type Names = List<Text> where it.size > 0
type Pairs = List<Text> where it.size > 0
type Paths = List<cli.File> where it.size > 0

Arguments is cli.Cli { pool as "POOL", command as "COMMAND" }
Get is cli.Cli { to as "--to FOLDER" }

table BadArgument | message: LogLine {
  drive           | "DRIVE has to be LOCATION/NAME, written with a to z, digits, - and _"
  capacity        | "CAPACITY has to be a size from 100kB to 1PB, such as 500GB"
  place           | "OLD has to be LOCATION or LOCATION/NAME, written with a to z, digits, - and _"
  pairs           | "each new drive has to be followed by its CAPACITY"
  folder          | "FOLDER has to be names with single slashes between them, and none may be . or .."
}

fn parse_drive(label: Str, capacity: Str) -> Drive {
  (location, some(name)) = label.cut('/') else fail BadArgument.drive
  bytes = settings.SizeBase.decimal.parse_size(capacity) else fail BadArgument.capacity
  Drive {
    location: Name.of(location) else fail BadArgument.drive,
    name: Name.of(name) else fail BadArgument.drive,
    capacity: Capacity.of(bytes) else fail BadArgument.capacity,
  }
}

fn parse_drives(pairs: [Text]) -> List<Drive> {
  if pairs.size % 2 != 0 { fail BadArgument.pairs }
  var drives = List<Drive>()
  for pair in pairs.chunks(2) { drives.push(parse_drive(pair[0], pair[1])) }
  drives
}

fn check_place(place: Str) {
  (location, name) = place.cut('/')
  if not is_name(location) or (name is some(given) and not is_name(given)) {
    fail BadArgument.place
  }
}

fn parse_folder(given: Text?) -> Folder? {
  text = try given
  folder = Folder.of(text.trim_suffix("/")) else fail BadArgument.folder
  folder
}

// Runs `work` on the pool, with no other run changing it meanwhile.
fn with_pool<E>(root: Path, access: Access, work: fn(edit Pool) -> Bool fails E) -> Bool {
  if access is :adding { io.make_folders(root) }
  _lock = io.lock("{root}/", shared: not access.is_exclusive)
  var pool = Pool.open(root, access)
  if pool.devices.is_empty() and access is not :adding { fail Refusal("the pool has no drives") }
  if access.needs_every_drive {
    pool.health.check_all_ready()
    writing.roll_back(edit pool)
  }

  work(edit pool)
}

// Returns whether all is well.
fn run(root: Path, command: Command) -> Bool {
  match command {
    :add(label, capacity) => {
      new = parse_drive(label, capacity)
      with_pool(root, :adding, (edit pool) => add.run(edit pool, new))
    }
    :plan(label, capacity) => {
      new = parse_drive(label, capacity)
      with_pool(root, :reading, (edit pool) => {
        _ = add.show_plan(pool.catalog, new)
        true
      })
    }
    :status => with_pool(root, :reading, (edit pool) => report.status(pool))
    :put(paths, options) => {
      into = parse_folder(options.into)
      tops = paths.map(file => file.path())
      with_pool(root, :changing, (edit pool) => put.run(edit pool, tops, into, options))
    }
    :list => with_pool(root, :reading, (edit pool) => report.list(pool))
    :get(names, options) =>
      with_pool(root, :reading, (edit pool) => get.run(pool, names, options.to.path()))
    :remove(names) => with_pool(root, :changing, (edit pool) => remove.run(edit pool, names))
    :protect => with_pool(root, :changing, (edit pool) => protect.run(edit pool))
    :check => with_pool(root, :reading, (edit pool) => check.run(pool))
    :rebuild(options) =>
      with_pool(root, :rebuilding, (edit pool) => rebuild.run(edit pool, options.allow_loss))
    :replace(place, pairs, options) => {
      check_place(place)
      new = parse_drives(pairs)
      if options.plan {
        with_pool(root, :reading, (edit pool) => replacing.show_plan(pool.catalog, place, new))
      } else {
        with_pool(
          root,
          :replacing,
          (edit pool) => replacing.run(edit pool, place, new, options.allow_loss),
        )
      }
    }
  }
}

pub fn main() -> u8 {
  arguments = cli.read<Arguments>("parity") catch e { return cli.report(e) }
  is_well = run(arguments.pool.path(), arguments.command) catch failure {
    match failure {
      BadArgument(bad) => return cli.report(cli.invalid("parity", bad.message))
      Refusal(refusal) => warn(refusal.message)
      Unreadable(unreadable) => warn(unreadable.advice)
      io.Error(error) => warn(error.unquoted())
    }

    false
  }

  if is_well { 0 } else { 1 }
}
