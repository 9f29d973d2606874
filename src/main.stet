// meshmap write SURVEY --limit BYTES --out FRAME [--gateway NODE]... [--poor-below QUALITY]
// meshmap read FRAME
import cli
import io
import system
import ./command_line { Command }
import ./plan
import ./read_command
import ./report
import ./survey
import ./write_command

// Only `write_map` changes a file, and only by `io.save`, so its claims cover all that's written.
claim never uses files except [files.read, io.save]
claim never uses io.save except [write_command.write_map]

// It's given the command line's limit, up to the most that beacon.h allows, its file, its
// gateways, what it calls poor, and the links in the text of the survey named there. That text
// lists a node, and doesn't stop in the middle of a line.
claim before write_command.write_map(links, settings, out) {
  any cli.read<Command>(_, _, _, _, _) returned command {
    command is :write(file, options)
      and settings.limit == min(options.limit, 65_535)
      and settings.gateways == options.gateways.map(node => node.value)
      and settings.poor_below == options.poor_below?.value
      and out == options.out.path()
      and any io.read(path, _) returned contents {
        path == file.path()
          and survey.lists(contents, links)
          and survey.lists_a_node(contents)
          and contents.last() == '\n'
      }
  }
}

// The report counts poor links just when the command line says which those are.
claim before report.describe(_, _, _, settings) {
  any cli.read<Command>(_, _, _, _, _) returned command {
    command is :write(_, options) and settings.poor_below == options.poor_below?.value
  }
}

fn main() -> u8 {
  // `write`'s exit code says whether the frame was saved.
  claim after cli.read<Command>(_, _, _, _, _) returned :write(_, _) {
    (result is 0 | 4) == (io.save returned _)
  }

  // The code is 4 just when a frame was saved and its report couldn't be printed.
  claim (result == 4) == (io.save returned _ and io.write_stdout failed)

  // It only reports a refusal if the limit really is too small, and then it saves nothing.
  claim after cli.read<Command>(_, _, _, _, _) returned :write(_, _) {
    result != 1
      or (io.save never called and any write_command.write_map(links, settings, _) failed {
        plan.no_connected_map_fits(links, settings.limit)
      })
  }

  command = cli.read<Command>("meshmap", reject_repeats: true) catch e { return cli.report(e) }
  {
    match command {
      :write(file, options) =>
        write_command.run(file.path(), options.settings(), options.out.path())
      :read(file) => read_command.run(file.path())
    }
  } catch failure {
    return io.report(failure.trouble.exit_code, "meshmap: {system.unquoted_line(failure.message)}")
  }

  0
}
