import sha256

fn edition_with(file_count: Size) -> Edition {
  files = List.filled_by(file_count, file => {
    Frozen.of(File { path: "talks/{file}", size: file, digest: sha256.sha256("{file}") })
  })

  Edition { piece_size: 4, files }
}

test "an edition comes back as it was saved, however many rows it takes" {
  edition = edition_with(each(0, 1, 1_000, 1_001, 12_500))
  var catalog = Catalog()
  catalog.add("ab", edition)
  catalog.add("abc", edition_with(3))
  expect catalog.get("ab") == edition
  expect catalog.get("a") is none
}

test "an edition that's forgotten leaves no rows, and takes none of another's" {
  var catalog = Catalog()
  catalog.add("ab", edition_with(2_500))
  catalog.add("abc", edition_with(3))
  catalog.keep_only(["abc", "unknown"])
  expect catalog.get("ab") is none and catalog.files.size() == 1
  expect catalog.get("abc") == edition_with(3)
}
