test "a catalog that's said to fit does, whatever else is in its snapshot" {
  drive = Drive { location: "home", name: "a", capacity: 1_000_000, first_row: 0 }
  largest = drive.catalog_room() - drive.label().size - snapshot_overhead
  expect has_room_for_catalog(drive, largest) and not has_room_for_catalog(drive, largest + 1)

  size = each(0, largest - 9, largest)
  snapshot = Snapshot {
    pool_id: u64.max_value(),
    generation: 1 << 56,
    label: drive.label(),
    blocks_size: 1 << 56,
    is_whole: true,
    catalog: List.filled(size, 0xff),
    epoch: u64.max_value(),
    earlier: List.filled(hashes_that_fit(drive, size), u64.max_value()),
  }

  expect record.frame(bytes.encode(snapshot)).size <= drive.catalog_room()
}
