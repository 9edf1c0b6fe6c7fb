import system { FakeDisk }

with Fs, Disk, FileInfo, FileControl = FakeDisk.new()

fn create(names: [Str]) {
  for name in names { Fs.write_file(name, "text") }
}

fn operand(path: Path) -> Operand { Operand { path, text: "{path}" } }

fn names(findings: Findings) -> List<Text> {
  findings.files.map(file => "{findings.projects[file.name.project].name}: {file.name.path}")
}

test "it finds the times of files at any depth" {
  create(["acme/a", "acme/old/b", "birch/c", "other/d"])
  saved = system.FileTime.from_seconds(1_700_000_000)
  file_details.set_times("acme/a", modified: saved, accessed: system.FileTime.from_seconds(5))
  findings = read_folders([operand("acme/"), operand("birch")])
  expect names(findings) == ["acme: a", "acme: old/b", "birch: c"]
  expect findings.files[0].facts.modified.seconds() == 1_700_000_000
  expect findings.problems.is_empty()
}

test "a file's size, disk and inode are read with its times" {
  create(["acme/a"])
  facts = read_folders([operand("acme")]).files[0].facts
  metadata = file_details.metadata_of(io.open("acme/a"))
  expect facts.size == 4 and facts.changed == metadata.changed.moment()
  expect facts.id == id_of(metadata)
  expect facts.id != id_of(unix.Metadata { ..metadata, device: metadata.device + 1 })
}

test "hard links are one file, which goes to the folder that's named first" {
  create(["acme/a", "birch/b"])
  file_details.make_hard_link("acme/a", "birch/link")
  findings = read_folders([operand("birch"), operand("acme")])
  expect names(findings) == ["birch: b", "birch: link"]
  expect findings.files[1].other_names == [Name { project: 1, path: "a" }]
}

test "a backup's name for a file doesn't hide her own" {
  create(["acme/.snapshot/a"])
  file_details.make_hard_link("acme/.snapshot/a", "acme/a")
  expect names(read_folders([operand("acme")])) == ["acme: a"]
}

test "a file that has only backups' names goes to the folder that's named first" {
  create(["acme/a.bak", "birch/b"])
  file_details.make_hard_link("acme/a.bak", "birch/a.tmp")
  expect names(read_folders([operand("acme"), operand("birch")])) == ["acme: a.bak", "birch: b"]
}

test "symbolic links and pipes aren't evidence, but a link may name a project" {
  create(["acme/a", "other/b"])
  file_details.make_symlink("../other", "acme/folder")
  file_details.make_symlink("a", "acme/file")
  file_details.make_pipe("acme/pipe", 0o600)
  file_details.make_symlink("acme", "current")
  expect names(read_folders([operand("current"), operand("acme")])) == ["current: a"]
}

test "a project inside another keeps its own files" {
  create(["acme/a", "acme/bid/b"])
  expect names(read_folders([operand("acme"), operand("acme/bid")])) == ["acme: a", "bid: b"]
  expect names(read_folders([operand("acme/bid"), operand("acme")])) == ["bid: b", "acme: a"]
}

test "projects are told apart by name" {
  create(["acme/bid/a", "birch/bid/b"])
  findings = read_folders([operand("acme/bid"), operand("birch/bid"), operand(".")])
  expect findings.projects.map(project => project.name) == ["acme/bid", "birch/bid", "here"]
}

test "what can't be read is reported, and the rest is still read" {
  create(["acme/locked/a", "acme/z"])
  file_details.chmod("acme/locked", each(0, 0o400))
  findings = read_folders([operand("acme")])
  expect names(findings) == ["acme: z"]
  expect findings.problems.map(problem => problem.error.reason) == [:denied]
  expect findings.problems[0].error.path.starts_with("acme/locked")
}

test "an operand has to be a folder" {
  create(["acme/a"])
  expect read_folders([operand("acme"), operand("birch")]) fails Unopened {
    failures: [io.Error { reason: :missing, .. }],
  }

  expect read_folders([operand("acme/a")]) fails Unopened {
    failures: [io.Error { reason: :not_folder, .. }],
  }
}
