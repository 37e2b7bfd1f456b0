import system { FakeDisk }

const contents: List<(Text, Text)> = [("a", "AAAAaa"), ("b", "B"), ("c", ""), ("talks/d", "ddD")]

fn disk_with_files() -> FakeDisk {
  var disk = FakeDisk.new()
  for (path, text) in contents { disk.files["set/{path}"] = copy text.bytes }

  disk
}

with Fs, Disk, FileInfo, FileControl = disk_with_files()

test "an edition has each file's own digest, wherever the pieces fall" {
  piece_size = each(1..=11)
  files = contents.map(((path, text)) => {
    Frozen.of(File { path, size: text.size, digest: sha256.sha256(text) })
  })

  expect Scan.of("set", piece_size).read_edition() == Edition { piece_size, files }
}

test "a file that changes after its pieces were hashed doesn't get into their edition" {
  scan = Scan.of("set", 4)
  io.save("set/b", "X")
  expect scan.read_edition() fails Damaged { piece: 1 }
}
