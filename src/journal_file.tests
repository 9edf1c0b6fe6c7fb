import system { FakeDisk }

with Fs, Disk, FileInfo, FileControl = FakeDisk.new()

test "a journal that reuses a removed file's inode isn't taken for a hard link" {
  Fs.write_file("acme/draft.tmp", "draft")
  Fs.write_file("journal", "")
  var findings = scan.read_folders([scan.Operand { path: "acme", text: "acme" }])
  findings.files[0].facts.id = scan.id_of(file_details.metadata_of(io.open("journal")))
  expect not lies_inside("journal", findings)
}
