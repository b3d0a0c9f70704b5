// passes JOB
//
// Exits with 0 for a schedule, 1 if none was found, and 2 for a job that can't be read.

import cli
import io
import system
import ./job
import ./refusals
import ./report
import ./rules
import ./search

// Plans the passes that roll a hot steel slab down to plate.
data Options {
  file: cli.FileOrDash,  // the slab, plate, mill and steel, as JSON, or - for standard input
}

Options is cli.Cli { file as "JOB" }

fn read_job(file: cli.FileOrDash) -> job.Job {
  job.read(io.reader_or_stdin(file.path()).read_all())
}

fn main() -> u8 {
  // What's printed is the table of a schedule that keeps the rules, for the job that was read.
  claim before Console.print(text) {
    any read_job(_) returned given {
      any search.plan(_) returned schedule {
        rules.keeps_every_rule(given, schedule.passes, schedule.wait)
          and text == report.schedule_text(given, schedule).trim_end()
      }
    }
  }

  claim if result != 0 { Console.print never called }
  claim never uses Stdout except [Console.print, cli.read, cli.report]

  options = cli.read<Options>("passes") catch e { return cli.report(e) }
  given = read_job(options.file) catch e { return io.report(2, "passes: {e}") }
  schedule = search.plan(given) catch miss {
    refusal = refusals.explain(given, miss)
    return io.report(1, "passes: {system.unquoted_line(report.refusal_text(given, refusal))}")
  }

  Console.print(report.schedule_text(given, schedule).trim_end())
  0
}
