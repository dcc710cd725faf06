// coverage PLAN CLOCKS OUT
//
// Writes the Manila roster for a plan, beside the one that the old writer would have written, and
// reports clashes, work on leave and times that need a decision.
import cli
import file_details
import io
import system
import unix { FileInfo }
import ./bad_input { BadInput }
import ./clock_file { read_clocks }
import ./links { leads_out, may_hold_input }
import ./plan { Plan }
import ./plan_file { read_plan }
import ./report { report }
import ./review {
  Review, has_edge_clash, has_long_clash, has_stand_in_clash, has_undecided_time, has_work_on_leave,
}
import ./writers { BadDecision, BadHandover, Misread, Written }

// Turns clients' local hours into a roster of Manila weeks.
data Options {
  plan: cli.File,    // the weeks, clients, bookings, decisions, handovers and leave, as JSON
  clocks: cli.File,  // each zone's table of clock changes, as JSON
  out: cli.File,     // the folder for roster.txt and old-roster.txt
}

Options is cli.Cli { plan as "PLAN", clocks as "CLOCKS", out as "OUT" }

fn Options.old_path(self) -> Path { "{@out.path()}/old-roster.txt" }
fn Options.new_path(self) -> Path { "{@out.path()}/roster.txt" }

type Failure = bad_input(Text) | no_output(Text)

fn refuse_linked_input(input: Path) -> never {
  fail Failure.bad_input(
    "{input.display()}: a link in the output folder leads out of it, "
      + "so name the real file or choose another output folder"
  )
}

fn load<T: Owned>(input: Path, out: Path, parse: fn([u8]) -> T fails BadInput) -> T {
  if leads_out(input, out) and not may_hold_input(out, parse) { refuse_linked_input(input) }

  // The limits list each input, so if they deny one and the system didn't, it's for such a link.
  FileInfo.forget_causes()
  source = io.read(input) catch e {
    if e.reason is :denied and FileInfo.take_cause(:denied) is none { refuse_linked_input(input) }
    fail e
  }

  parse(source) catch BadInput { message } {
    fail Failure.bad_input("{input.display()}: {message}")
  }
}

fn load_plan(options: Options) -> Plan {
  clocks = load(options.clocks.path(), options.out.path(), source => read_clocks(source))
  load(options.plan.path(), options.out.path(), source => read_plan(source, clocks))
}

fn refuse_to_overwrite_input(options: Options, output: Path) {
  // Such a link can't be followed, and `refuse_link` reports it.
  if leads_out(output, options.out.path()) { return }

  if io.is_same_file(options.plan.path(), output)
      or io.is_same_file(options.clocks.path(), output) {
    fail Failure.bad_input("a roster would overwrite an input, so choose another OUT")
  }
}

// A save follows a link, so the two rosters could end up in one file.
fn refuse_link(output: Path) {
  if file_details.metadata(output, follow: false)?.kind == :link {
    fail Failure.no_output("{output.display()} is a symbolic link, so nothing was saved")
  }
}

// The roster in use is replaced last, so a run that fails to save leaves it as it was.
fn save_rosters(options: Options, new_roster: Written, old_roster: Written) {
  claim never uses files except [files.read, io.make_folders, io.lock, io.save]

  // If this returns, each roster's text is in its own file.
  claim if succeeds {
    io.save.calls.size == 2
      and (any io.save(path, saved, _) returned _ {
        path == options.old_path() and saved == old_roster.text.bytes
      })
      and last io.save(path, saved, _) returned _
      and path == options.new_path()
      and saved == new_roster.text.bytes
  }

  folder = options.out.path()
  (old_path, new_path) = (options.old_path(), options.new_path())
  refuse_to_overwrite_input(options, old_path)
  refuse_to_overwrite_input(options, new_path)
  refuse_link(old_path)
  refuse_link(new_path)

  // Runs take turns, or the folder could end up with a roster from each.
  io.make_folders(folder)
  _lock = io.lock("{folder}/")
  io.save(old_path, old_roster.text)
  io.save(new_path, new_roster.text)
}

fn run(options: Options) -> u8 {
  // The only new roster that's saved is one that passed the old reader's check.
  claim before save_rosters(_, saved, _) {
    any writers.write_new(_) returned roster { roster.written == saved }
  }

  claim never uses files except [files.read, save_rosters]

  // The command never exits with 0 if its roster has a clash that's longer than either client
  // allows.
  claim if succeeds and result == 0 {
    any writers.write_new(plan) returned roster { not has_long_clash(roster.written.entries, plan) }
  }

  // Nor does it if a clash touches the roster's edge, past which it may go on.
  claim if succeeds and result == 0 {
    any writers.write_new(_) returned roster { not has_edge_clash(roster.written.entries) }
  }

  // Nor does it if a stand-in has a clash, however short.
  claim if succeeds and result == 0 {
    any writers.write_new(_) returned roster {
      not has_stand_in_clash(roster.written.entries, roster.received)
    }
  }

  // Nor does it if a flagged time is undecided.
  claim if succeeds and result == 0 {
    any load_plan(_) returned plan { not has_undecided_time(plan) }
  }

  // Nor does it if its roster has someone at work on their leave.
  claim if succeeds and result == 0 {
    any writers.write_new(plan) returned roster {
      not has_work_on_leave(roster.written.entries, plan)
    }
  }

  // Both writers work from the plan that was read, and the review is of what they wrote.
  claim before writers.write_new(given) { load_plan(_) returned given }
  claim before writers.write_old(given) { load_plan(_) returned given }
  claim before save_rosters(_, _, saved) { writers.write_old(_) returned saved }
  claim before Review.of(given, by_new, by_old) {
    load_plan(_) returned given
      and writers.write_new(_) returned by_new
      and writers.write_old(_) returned by_old
  }

  // Exiting with 0 or 1 means that the rosters were saved, and that the whole report was printed.
  claim if succeeds { save_rosters returned _ }
  claim before report(given) { Review.of(_, _, _) returned given }
  claim if succeeds {
    any report(_) returned text { io.printed() == text.bytes }
  }

  claim every Review.of(_, _, _) returned reviewed {
    if succeeds {
      result == if reviewed.is_all_clear() { 0 } else { 1 }
    }
  }

  // Wrong input saves nothing.
  claim if fails Failure.bad_input(_) { io.save never called }

  plan = load_plan(options) catch io.Error(e) { fail Failure.bad_input("{e}") }
  (new_roster, old_roster) = (writers.write_new(plan), writers.write_old(plan)) catch e {
    fail match e {
      BadDecision { message } => Failure.bad_input("{options.plan}: {message}")
      BadHandover { message } => Failure.bad_input("{options.plan}: {message}")
      Misread { reason } => Failure.no_output("the old reader's check failed: {reason}")
    }
  }

  review = Review.of(plan, new_roster, old_roster)
  save_rosters(options, new_roster.written, old_roster) catch io.Error(e) {
    fail Failure.no_output("{e}")
  }

  io.write_stdout(report(review)) catch e { fail Failure.no_output("the report was lost: {e}") }
  if review.is_all_clear() { 0 } else { 1 }
}

// Prints the message on standard error, with any control characters escaped, and returns the code.
fn report_error(exit_code: u8, message: Str) -> u8 {
  io.report(exit_code, "coverage: {system.unquoted_line(message)}")
}

fn main() -> u8 {
  // A run that fails never exits with 0 or 1.
  claim every run(_) returned exit_code { result == exit_code }
  claim if run failed Failure.bad_input(_) { result == 2 }
  claim if run failed Failure.no_output(_) { result == 3 }
  claim after cli.read<Options>(_, _, _, _, _) returned options { run(options) called }

  options = cli.read<Options>("coverage") catch e { return cli.report(e) }
  run(options) catch failure {
    match failure {
      :bad_input(message) => report_error(2, message)
      :no_output(message) => report_error(3, message)
    }
  }
}
