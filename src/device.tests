import codec
import server/scenarios
import ./encoding
import ./helpers/scene { lose, ok, restored, with_tool }

test "a catalog that's said to fit does, whatever else is in its snapshot" {
  drive = Drive { location: "home", name: "a", capacity: 1_000_000 }
  largest = drive.catalog_room() - drive.label().size - snapshot_overhead
  expect has_room_for_catalog(drive, largest) and not has_room_for_catalog(drive, largest + 1)

  size = each(0, largest - 9, largest)
  snapshot = Snapshot {
    pool_id: u64.max_value(),
    generation: 1 << 56,
    label: drive.label(),
    blocks_size: 1 << 56,
    is_whole: true,
    catalog: List.filled(size, 0xff),
    epoch: u64.max_value(),
    earlier: List.filled(hashes_that_fit(drive, size), u64.max_value()),
    last_rebuild: Rebuild { generation: 1 << 56, id: u64.max_value() },
  }

  expect record.frame(bytes.encode(snapshot)).size <= drive.catalog_room()
}

// The records of a pool that an earlier build made, in hex. It has one file, of one block.
const home_record = """
  706172697479310af35a609cf6a2915a873604400d48335e556ae1bdf4eef803011900101ff58fb143191b239346686f
  6d652f6100585382777e3eb6a105c60ddf30805b388bfcfa1f9a294189d518eb5644766f7773a103851aaf99d9f90001
  0000058118fca204851adf3053a291a500416144686f6d651aa086010041624673747564696f1aa08601
  """
const studio_record = """
  706172697479310a16e354566d11b152873604400d48335e556ae1bdf4eef803011900101ff58fb143191b2393487374
  7564696f2f6200585382777e3eb6a105c60ddf30805b388bfcfa1f9a294189d518eb5644766f7773a103851aaf99d9f9
  00010000058118fca204851adf3053a291a500416144686f6d651aa086010041624673747564696f1aa08601
  """
const seal = "db23bb7c5c3422e8"

fn from_hex(lines: Str) -> List<u8> {
  codec.from_hex(lines.replace("\n", "")) else panic("it isn't hex")
}

test "a pool that an earlier build made can still be read and changed" with scenarios {
  with_tool(() => {
    var blocks = copy "I do.".bytes
    blocks.grow_to(4088, 0)
    blocks.extend(from_hex(seal))
    for (drive, hex) in [("home/a", home_record), ("studio/b", studio_record)] {
      scenarios.write_file("pool/{drive}/catalog", from_hex(hex))
      scenarios.write_file("pool/{drive}/blocks", blocks)
    }

    expect ok("check") == "1 file (5 B) can be restored, and 0 can't.\n"
    _ = ok("add aunt/c 100kB")
    lose("home")
    expect restored()["vows"][..] == "I do.".bytes
  })
}

test "a catalog that an earlier build saved is saved again as the same bytes" {
  framed = from_hex(home_record)
  body = record.unframe(framed) else panic("it's whole")
  saved = bytes.try_decode<Snapshot>(body)?.catalog else panic("it's a snapshot")
  expect encoding.decode(saved).map(catalog => encoding.encode(catalog)) == saved
}
