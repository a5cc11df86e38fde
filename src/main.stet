// fault-sheets [FILE] [--part NAME]... [--out FOLDER [--trace LABEL]]
//
// Reads a fault tree's outline, prints the single failures and pairs that cause its top fault, and
// saves the tree as SVG pages.
import cli
import io
import system
import ./cases { TooTangled }
import ./folder
import ./outline { Outline }
import ./parts
import ./plan { Plan }
import ./report
import ./risks { Risks }

// Finds the single failures and pairs that cause the top fault of a tree. The tree is an indented
// outline, in FILE or on standard input, whose gates end with ": any of", ": all of" or ": 2 of".
// If its failures end like ": chance 0.002", it also says how likely the top fault is, and what to
// fix first.
data Options {
  file: cli.File?,
  parts: List<Text>,  // treat the branch of this name as one failure
  out: cli.File?,     // also draw the tree, as SVG pages in this folder
  trace: Text?,       // color the route of just this finding, such as S1 or P3
} where trace is none or out is not none, "--trace needs --out"

Options is cli.Cli {
  file as "FILE", parts as "--part NAME", out as "-o --out FOLDER", trace as "--trace LABEL"
}

// The ways that a run can fail. Each one holds the message for the user.
type Failure = bad_tree(Text) | bad_option(Text) | read_failed(Text) | write_failed(Text)

fn read_outline(file: cli.File?) -> Outline {
  bytes = io.reader_or_stdin(file?.path()).read_all() catch e { fail Failure.read_failed("{e}") }
  text = bytes.utf8() else fail Failure.bad_tree("the outline isn't UTF-8")
  outline.parse(text) catch e { fail Failure.bad_tree("line {e.line}: {e.message}") }
}

fn run(options: Options) {
  Outline { tree, chances, first_lines, warnings } = read_outline(options.file)
  for warning in warnings {
    io.print_error("fault-sheets: warning: line {warning.line}: {warning.message}")
  }

  shown = parts.fold_named(tree, options.parts, first_lines) catch e {
    fail Failure.bad_option("--part: {e.message}")
  }

  risks = chances.map(given => Risks.of(tree, given, shown)) catch TooTangled {} {
    fail Failure.bad_tree(
      "this tree is too tangled to work out its chances exactly. It still runs without chances"
    )
  }

  plan = Plan.of(shown.tree, options.trace.map(label => label.upper_ascii()), risks) catch e {
    fail Failure.bad_option("--trace: this tree has no finding {e.label}")
  }

  if options.out is some(out) {
    folder.save_pages(plan, out.path()) catch e {
      fail Failure.write_failed(match e {
        folder.NameIsTaken(taken) =>
          "{taken.name} is in the way, and isn't a page from an earlier run"
        io.Error(reason) => "{reason}"
      })
    }

    io.print_error("Saved {plan.page_count().with_noun("page")}.")
  }

  io.with_stdout(print => print(report.text(plan.tree, plan.found, plan.risks))) catch e {
    fail Failure.write_failed("the output is incomplete: {e.text()}")
  }
}

// Prints the message on standard error, with any control characters escaped, and returns the code.
fn report_error(exit_code: u8, message: Str) -> u8 {
  io.report(exit_code, "fault-sheets: {system.unquoted_line(message)}")
}

fn main() -> u8 {
  options = cli.read<Options>("fault-sheets") catch e { return cli.report(e) }
  run(options) catch failure {
    return match failure {
      :bad_tree(message) => report_error(1, message)
      :bad_option(message) | :read_failed(message) => report_error(2, message)
      :write_failed(message) => report_error(3, message)
    }
  }

  0
}
