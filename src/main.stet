// rehearse [--examples N] [--only COLUMN]... PLAN DATA
//
// Passes a dataset's numbers through a planned chain of formats, and reports what happens to them.
import cli
import io
import system
import ./dataset
import ./findings
import ./plan { Plan }
import ./report
import ./selection { Selection }

// Finds which digits of a dataset's numbers will survive a migration. Exits with 0 if they all do,
// with 1 if a value changes or identifiers collide or lose their spelling, and with 2 if it
// can't tell.
data Options {
  plan: cli.File,           // the stages and their formats, in JSON
  dataset: cli.FileOrDash,  // the values, in CSV with a header row, or - for standard input
  examples: Size = 5,       // how many values to list under each finding
  only: List<Text>,         // rehearse just this field of the plan
}

Options is cli.Cli {
  plan as "PLAN", dataset as "DATA", examples as "-n --examples N", only as "--only COLUMN"
}

// Prints the report, and returns whether every named field passed.
fn run(options: Options) -> Bool {
  // The verdict and the report are both about all of the findings.
  claim if succeeds {
    any findings.gather(_, _, _, _) returned survey {
      result == (every field in survey.fields { field.has_passed() })
        and any report.render(_, shown, _) returned text {
          shown == survey and io.printed() == text
        }
    }
  }

  // The findings are about the plan that was read, the fields that were named, and all that was
  // read of the columns that they need.
  claim before findings.gather(migration, selected, columns, _) {
    Plan.parse returned migration
      and Selection.of(migration, options.only) returned selected
      and dataset.read_columns(_, selected.columns(), selected.named) returned columns
  }

  // No format is recommended in ignorance of a left-out field's comparison with it.
  claim every findings.gather(migration, selected, _, _) returned survey {
    every found in survey.fields {
      every other in migration.fields {
        if found.advice.choice is :recommended(_) and other.is_compared_with(found.field.column) {
          selected.needed.has(other)
        }
      }
    }
  }

  // The columns are read from the whole dataset.
  claim before dataset.read_columns(text, _, _) {
    any io.Reader.read_all(_) returned bytes { text.bytes == system.escaped_name(bytes) }
  }

  migration = Plan.parse(io.read(options.plan.path()))
  selected = Selection.of(migration, options.only)

  // Numbers are ASCII, so other columns may be in an encoding such as Latin-1. Unlike utf8_lossy,
  // this decoding keeps their names distinct.
  text = system.decode_file_name(io.reader_or_stdin(options.dataset.path()).read_all())
  columns = dataset.read_columns(text, selected.columns(), selected.named)
  survey = findings.gather(migration, selected, columns, options.examples)
  io.write_stdout(report.render(migration.stages, survey, options.examples))
  survey.fields.all(field => field.has_passed())
}

fn main() -> u8 {
  // Unless the command line is wrong or asks for help, the exit code is the verdict.
  claim cli.read<Options> failed _ or match result {
    0 => run returned true
    1 => run returned false
    else => result == 2 and run failed _
  }

  options = cli.read<Options>("rehearse") catch e { return cli.report(e) }
  has_passed = run(options) catch failure {
    message = match failure {
      plan.Invalid(e) => "{options.plan}: {e.message}"
      selection.UnknownField(e) => "{options.plan}: there's no field named \"{e.name}\""
      dataset.Invalid(e) => "{options.dataset}: {e.message}"
      io.Error(e) => "{e.unquoted()}"
    }

    return io.report(2, "rehearse: {system.unquoted_line(message)}")
  }

  if has_passed { 0 } else { 1 }
}
