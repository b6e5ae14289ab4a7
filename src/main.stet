// booths [--relay-cost EUROS] [--booked FILE] [--save FILE] FILE
import cli
import io
import system
import ./bookings { Bookings }
import ./commitments { Commitments }
import ./conference { Price }
import ./fees
import ./gaps
import ./report
import ./staffing

// Staffs a conference's interpreting booths, and shows how each language reaches each audience.
data Options {
  file: cli.FileOrDash,     // the sessions and interpreters, as JSON, or - for standard input
  relay_cost: Price = 100,  // the most to pay to avoid one use of relay
  booked: cli.File?,        // the bookings to keep, as --save wrote them
  save: cli.File?,          // where to write the plan's bookings
}

Options is cli.Cli {
  file as "FILE",
  relay_cost as "--relay-cost EUROS",
  booked as "--booked FILE",
  save as "--save FILE"
}

const exit_has_gaps = 1
const exit_bad_input = 2
const exit_output_lost = 3

fn report_error(exit_code: u8, message: Str) -> u8 {
  io.report(exit_code, "booths: {system.unquoted_line(message)}")
}

fn read_bookings(file: cli.File?) -> Bookings? {
  claim if succeeds { (result is none) == (file is none) }

  named = try file
  bookings.parse(io.read(named.path()))
}

fn main() -> u8 {
  // What's printed is the report of the approved plan for the conference that was read.
  claim before io.write_stdout(output) {
    any conference.parse(_) returned parsed {
      any read_bookings(_) returned given {
        any staffing.staff(staffed_for, _, kept) returned chosen {
          staffed_for == parsed
            and identical(kept, Commitments(parsed, given))
            and output == report.write(chosen, parsed.interpreters, kept).bytes
        }
      }
    }
  }

  // What's saved is the paid days of that plan, and only once it has been printed.
  claim before io.save(_, contents, _) {
    io.write_stdout returned _ and any staffing.staff(staffed_for, _, kept) returned chosen {
      contents == bookings.write(fees.bookings_of(chosen, staffed_for.interpreters, kept)).bytes
    }
  }

  claim result >= 2
    or io.save returned _
    or every cli.read<Options>(_) returned given { given.save is none }

  // The exit code says whether the plan was printed and saved, and then whether it has gaps.
  claim every staffing.staff(_, _, _) returned chosen {
    is_complete = chosen.sessions.all(staffed => gaps.is_complete(staffed))
    is_lost = not io.write_stdout returned _ or io.save failed _
    result == if is_lost { 3 } else if is_complete { 0 } else { 1 }
  }

  claim if conference.parse failed _ or read_bookings failed _ {
    result == 2 and io.write_stdout never called
  }

  // An input that's accepted is always planned. Once the options are read, success needs a plan.
  claim after conference.parse(_) returned _ { io.write_stdout called or read_bookings failed _ }
  claim if result == 0 { io.write_stdout returned _ or cli.read failed _ }

  options = cli.read<Options>("booths", reject_repeats: true) catch e { return cli.report(e) }
  source = io.reader_or_stdin(options.file.path()).read_all() catch e {
    return report_error(exit_bad_input, "{e}")
  }

  input = conference.parse(source) catch e { return report_error(exit_bad_input, e.message) }

  booked = read_bookings(options.booked) catch e {
    return match e {
      io.Error(reason) => report_error(exit_bad_input, "{reason}")
      conference.InvalidInput(invalid) =>
        report_error(exit_bad_input, "in the bookings, {invalid.message}")
    }
  }

  commitments = Commitments(input, booked)
  plan = staffing.staff(input, options.relay_cost, commitments)
  io.write_stdout(report.write(plan, input.interpreters, commitments)) catch e {
    return report_error(exit_output_lost, "the output is incomplete: {e}")
  }

  if options.save is some(file) {
    io.save(
      file.path(),
      bookings.write(fees.bookings_of(plan, input.interpreters, commitments)),
    ) catch e {
      return report_error(exit_output_lost, "the bookings weren't saved: {e}")
    }
  }

  if plan.sessions.any(staffed => not gaps.find(staffed).is_empty()) {
    return report_error(
      exit_has_gaps,
      "the plan has gaps, which are on the lines that start with !",
    )
  }

  0
}
