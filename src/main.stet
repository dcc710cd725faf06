// coverage PLAN CLOCKS OUT
//
// Writes the Manila roster for a plan, beside the one that the old writer would have written, and
// reports clashes, work on leave and times that need a decision.
import cli
import io
import system
import ./bad_input { BadInput }
import ./clock_file { read_clocks }
import ./input_file { load }
import ./output_folder { LinkedRoster, save_rosters }
import ./plan { Plan }
import ./plan_file { read_plan }
import ./report { report }
import ./review {
  Review, has_edge_clash, has_long_clash, has_stand_in_clash, has_undecided_time, has_work_on_leave,
}
import ./writers { BadDecision, BadHandover, Misread }

// Turns clients' local hours into a roster of Manila weeks.
data Options {
  plan: cli.File,    // the weeks, clients, bookings, decisions, handovers and leave, as JSON
  clocks: cli.File,  // each zone's table of clock changes, as JSON
  out: cli.File,     // the folder for roster.txt and old-roster.txt
}

Options is cli.Cli { plan as "PLAN", clocks as "CLOCKS", out as "OUT" }

type Failure = bad_input(Text) | no_output(Text)

fn load_plan(options: Options) -> Plan {
  out = options.out.path()
  clocks = load(options.clocks.path(), out, source => read_clocks(source))
  load(options.plan.path(), out, source => read_plan(source, clocks))
}

fn run(options: Options) -> u8 {
  // The only new roster that's saved is one that passed the old reader's check.
  claim before save_rosters(_, saved, _, _) {
    any writers.write_new(_) returned roster { roster.written == saved }
  }

  claim never uses files except [files.read, save_rosters]
  claim before save_rosters(folder, _, _, _) { folder == options.out.path() }

  // The command never exits with 0 if its roster has a clash that's longer than either client
  // allows.
  claim if succeeds and result == 0 {
    any writers.write_new(plan) returned roster { not has_long_clash(roster.written.entries, plan) }
  }

  // Nor does it if a clash touches the roster's edge, past which it may go on.
  claim if succeeds and result == 0 {
    any writers.write_new(_) returned roster { not has_edge_clash(roster.written.entries) }
  }

  // Nor does it if a stand-in has a clash, however short.
  claim if succeeds and result == 0 {
    any writers.write_new(_) returned roster {
      not has_stand_in_clash(roster.written.entries, roster.received)
    }
  }

  // Nor does it if a flagged time is undecided.
  claim if succeeds and result == 0 {
    any load_plan(_) returned plan { not has_undecided_time(plan) }
  }

  // Nor does it if its roster has someone at work on their leave.
  claim if succeeds and result == 0 {
    any writers.write_new(plan) returned roster {
      not has_work_on_leave(roster.written.entries, plan)
    }
  }

  // Both writers work from the plan that was read, and the review is of what they wrote.
  claim before writers.write_new(given) { load_plan(_) returned given }
  claim before writers.write_old(given) { load_plan(_) returned given }
  claim before save_rosters(_, _, saved, _) { writers.write_old(_) returned saved }
  claim before Review.of(given, by_new, by_old) {
    load_plan(_) returned given
      and writers.write_new(_) returned by_new
      and writers.write_old(_) returned by_old
  }

  // Exiting with 0 or 1 means that the rosters were saved, and that the whole report was printed.
  claim if succeeds { save_rosters returned _ }
  claim before report(given) { Review.of(_, _, _) returned given }
  claim if succeeds {
    any report(_) returned text { io.printed() == text.bytes }
  }

  claim every Review.of(_, _, _) returned reviewed {
    if succeeds {
      result == if reviewed.is_all_clear() { 0 } else { 1 }
    }
  }

  // Wrong input saves nothing.
  claim if fails Failure.bad_input(_) { io.save never called }

  plan = load_plan(options) catch e {
    fail match e {
      BadInput { message } => Failure.bad_input(message)
      io.Error(error) => Failure.bad_input("{error}")
    }
  }

  (new_roster, old_roster) = (writers.write_new(plan), writers.write_old(plan)) catch e {
    fail match e {
      BadDecision { message } => Failure.bad_input("{options.plan}: {message}")
      BadHandover { message } => Failure.bad_input("{options.plan}: {message}")
      Misread { reason } => Failure.no_output("the old reader's check failed: {reason}")
    }
  }

  review = Review.of(plan, new_roster, old_roster)
  input_paths = [options.plan.path(), options.clocks.path()]
  save_rosters(options.out.path(), new_roster.written, old_roster, input_paths) catch e {
    fail match e {
      BadInput { message } => Failure.bad_input(message)
      LinkedRoster { message } => Failure.no_output(message)
      io.Error(error) => Failure.no_output("{error}")
    }
  }

  io.write_stdout(report(review)) catch e { fail Failure.no_output("the report was lost: {e}") }
  if review.is_all_clear() { 0 } else { 1 }
}

// Prints the message on standard error, with any control characters escaped, and returns the code.
fn report_error(exit_code: u8, message: Str) -> u8 {
  io.report(exit_code, "coverage: {system.unquoted_line(message)}")
}

fn main() -> u8 {
  // A run that fails never exits with 0 or 1.
  claim every run(_) returned exit_code { result == exit_code }
  claim if run failed Failure.bad_input(_) { result == 2 }
  claim if run failed Failure.no_output(_) { result == 3 }
  claim after cli.read<Options>(_, _, _, _, _) returned options { run(options) called }

  options = cli.read<Options>("coverage") catch e { return cli.report(e) }
  run(options) catch failure {
    match failure {
      :bad_input(message) => report_error(2, message)
      :no_output(message) => report_error(3, message)
    }
  }
}
