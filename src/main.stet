// sittings [OPTIONS] FOLDER...
// sittings --record --journal FILE FOLDER...
//
// Reads the file times in each project folder, and prints a diary of the work that they show, or
// records them for a later diary.
import cli
import file_details
import file_trees
import io
import system
import ./command_line { Options }
import ./exits
import ./journal_file
import ./record_command
import ./report
import ./scan
import ./survey_command

// None of her files is opened or changed. These calls only open folders and read metadata, apart
// from the one that reads the machine's time zone, and those on the journal.
claim never uses files except [
  io.Folder.open_to_read,
  io.real_path,
  file_details.metadata_of,
  file_details.metadata_in,
  file_trees.walk_in,
  file_trees.metadata_of,
  system.time_zone,
  journal_file.consult,
  journal_file.record,
]

fn main() -> u8 {
  // Every folder that she names is scanned, in her order.
  claim before scan.read_folders(operands, _) {
    any cli.read<Options>(_, _, _, _, _) returned options {
      operands.size == options.folders.size
        and every i, operand in operands { identical(operand.path, options.folders[i].path()) }
    }
  }

  // A diary is made by her options, and its exit code is the program's.
  claim before survey_command.run(given) {
    any cli.read<Options>(_, _, _, _, _) returned options { identical(given, options) }
  }

  claim every survey_command.run returned code { result == code }
  claim every record_command.run returned code { result == code }

  // Nothing is printed but the diary.
  claim every report.render returned text {
    result == exits.output_lost or io.printed() == text.bytes
  }

  // A survey writes to no file.
  claim before journal_file.record(_, _) {
    any cli.read<Options>(_, _, _, _, _) returned options { options.record }
  }

  options = command_line.read() catch e { return command_line.report(e) }
  if options.record and options.journal() is some(path) {
    record_command.run(options, path)
  } else {
    survey_command.run(options)
  }
}
