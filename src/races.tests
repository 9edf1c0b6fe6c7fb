// Changes the disk in the middle of a scan, knowing which names each file has really had. The fake
// disk gives a new file the inode of a removed one, as ext4 does.
import file_details
import io
import sim
import system
import server/scenarios { main_host }
import ./scan

// Birch's names are the last two.
type Slot = Int where 0 <= it <= 3

fn path_of(slot: Slot) -> Path {
  if slot < 2 { "acme/{slot}" } else { "birch/{slot}" }
}

type Step =
  | replace(Slot)
  | twin(Slot, of: Slot)  // a new file, with the date and size that another had at first
  | rewrite(Slot)
  | link(from: Slot, to: Slot)
  | move(from: Slot, to: Slot)
  | remove(Slot)

// All the names and sizes that one file has had. Each size has its own date.
data Life { slots: Set<Int>, sizes: Set<Int>, has_lost_a_name: Bool = false }

data World { lives: List<Life> = [], disk: Map<Slot, Size> = Map(), writes: Int = 0 }

fn write(slot: Slot, size: Int) {
  io.open_to_write(path_of(slot)).write_at(0, "x".repeat(size))
  date = system.FileTime.from_seconds(size * 1000)
  file_details.set_times(path_of(slot), date, date)
}

fn World.remove(edit self, slot: Slot) {
  if @disk.swap_remove(slot) is some(file) { @lives[file].has_lost_a_name = true }
  io.remove(path_of(slot))
}

fn World.create(edit self, slot: Slot, size: Int) {
  @remove(slot)
  write(slot, size)
  @disk[slot] = @lives.size
  @lives.push(Life { slots: Set.of([Int(slot)]), sizes: Set.of([size]) })
}

fn World.link(edit self, from: Slot, to: Slot) {
  file = @disk.get(from) else return
  @remove(to)
  file_details.make_hard_link(path_of(from), path_of(to))
  @disk[to] = file
  _ = @lives[file].slots.add(to)
}

fn World.apply(edit self, step: Step) {
  @writes += 1
  match step {
    :replace(slot) => @create(slot, @writes)
    :twin(slot, of) => @create(slot, of + 1)
    :rewrite(slot) => if @disk.get(slot) is some(file) {
      write(slot, @writes)
      _ = @lives[file].sizes.add(@writes)
    }
    :link(from, to) => if from != to { @link(from, to) }
    :move(from, to) => if from != to {
      @link(from, to)
      @remove(from)
    }
    :remove(slot) => @remove(slot)
  }
}

fn World.after(self, steps: [Step]) -> World {
  main_host().run_function(() => {
    var world = copy self
    for step in steps { world.apply(step) }
    world
  })
}

fn new_world(steps: [Step]) -> World {
  main_host().run_function(() => {
    for folder in ["acme", "birch"] {
      io.remove_tree("./{folder}")
      io.make_folders("./{folder}")
    }
  })

  var world = World {}.after(List.filled_by(4, slot => Step.replace(slot)) + steps)
  for edit life in world.lives { life.has_lost_a_name = false }
  world
}

// Only a command can be paused, so this one prints each file's size and then its slots.
fn print_scan() -> u8 {
  operands = [
    scan.Operand { path: "acme", text: "acme" },
    scan.Operand { path: "birch", text: "birch" },
  ]
  findings = scan.read_folders(operands) catch _ { return 2 }
  for file in findings.files {
    names = [file.name] + file.other_names
    Console.print("{file.facts.size} {names.map(name => name.path).join(" ")}")
  }

  if findings.problems.is_empty() { 0 } else { 1 }
}

data Found { size: Int, slots: Set<Int> }

fn scan_both() -> List<Found> {
  run = scenarios.run_command("")
  expect run.exit_code == 0
  run.stdout.lines().map(line => {
    numbers = line.words().map(word => word.to_int() else panic("it's a number"))
    Found { size: numbers[0], slots: Set.of(numbers[1..]) }
  })
}

// Scans while `during` happens, just before that file operation. Returns whether it was reached.
fn check_race(before: [Step], operation: Int, during: [Step]) -> Bool {
  start = new_world(before)
  (files, changed) = sim.pause_at_file_operation(operation, 1m, scan_both, _ => start.after(during))
  lives = (changed else return false).lives
  for file in files {
    // Its save and its names were all one file's, and no file gives the same save twice.
    owners = lives.filter(life => life.sizes.has(file.size))
    expect owners.any(life => life.slots.has_all(file.slots))
    expect files.count(other => other.size == file.size) <= owners.size
  }

  // A file that keeps its names is one piece of evidence with them all, however it's saved.
  for slot, number in start.disk {
    if lives[number].has_lost_a_name { continue }
    [found] = files.filter(file => file.slots.has(slot)) else panic("{slot} isn't found once")
    expect start.disk.all((other, file) => file != number or found.slots.has(other))
  }

  true
}

fn check_races(before: [Step], during: [Step]) {
  scenarios.run(print_scan, autostart: false, () => {
    var operation = 1
    while check_race(before, operation, during) { operation += 1 }
    expect operation > 4
  })
}

test "the scan never takes two files for one, or one for two" (before: [Step; 2], during: [Step; 3])
    with scenarios {
  check_races(before, during)
}
