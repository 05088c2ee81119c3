import ./samples { spent }

test "a snapshot is current just when its expenses are back, whatever was removed in between" {
  (tea, jam) = (spent("2025-01-05", :first, 8, "tea"), spent("2025-01-06", :first, 6, "jam"))
  var snapshot = Snapshot([tea])
  expect snapshot.is_current([tea]) and not snapshot.is_current([tea, jam])

  snapshot.detach([tea, jam])
  expect not snapshot.is_current([jam])
  snapshot.detach([jam])
  expect snapshot.is_current([tea]) and not snapshot.is_current([])
}
