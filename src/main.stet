// The command line.
import cli
import io
import system
import ./pages { has_no_backups }
import ./plan
import ./redirects { Address }
import ./report
import ./scanning
import ./skipping
import ./survey

// No command, now or later, changes a file in any other way.
claim never uses files except [files.read, save_survey]

// A backup is often the page's own file, so it would be taken for where the page went.
claim before plan.make_plan(before, after) { has_no_backups(before) and has_no_backups(after) }

// Works out the redirects for a knowledge base that has been reorganized.
data Options { command: Command }

type Command =
  | survey(folder: cli.File, survey: cli.File)            // record the pages, before they're moved
  | compare(folder: cli.File, survey: cli.File, Compare)  // list the redirects, afterward

data Compare {
  table: Bool,                // print only the rules, as two columns with a tab between them
  skip: List<SkippedFolder>,  // leave out the pages below this folder, such as /trash/
}

type SkippedFolder = Text
  where it.starts_with("/") and it.ends_with("/") and it != "/",
    "has to begin and end with a slash, and can't be / alone"

Options is cli.Cli { command as "COMMAND" }
Compare is cli.Cli { skip as "--skip ADDRESS" }

// Returns the bytes that were typed, since a folder's name needn't be UTF-8.
fn Compare.skipped_folders(self) -> List<Address> {
  @skip.map(folder => system.raw_name_bytes(folder))
}

// Linux dates a file's birth by a clock that ticks at least every 10 ms.
const two_clock_ticks = 20ms

// The ways that a command can refuse. Each holds the name that the user gave.
type Refusal = inside_folder(Text) | survey_exists(Text)

Refusal is Shown {
  fn text(self) -> LogLine {
    match self {
      :inside_folder(name) => "{name} is inside the knowledge base, so choose a place outside it"
      :survey_exists(name) => "{name} already exists, and a survey never replaces a file"
    }
  }
}

fn save_survey(folder: cli.File, out: cli.File) {
  // An earlier survey may be the only record of the old addresses.
  claim never uses files except [files.read, io.save_new]

  // The one file that's saved is the survey, and it's outside the knowledge base.
  claim io.save_new.calls.size <= 1
  claim before io.save_new(path, _, _) {
    path == out.path() and io.is_within(path, folder.path()) returned false
  }

  // The clock that dates births has ticked between the scan and the save.
  claim before Timer.sleep(_) { scanning.scan(folder.path()) returned _ }
  claim before scanning.scan(_) { not Timer.sleep called }
  claim before io.save_new(_, _, _) {
    any Timer.sleep(time) returned end { end is :woke and time > 10ms }
  }

  if io.is_within(out.path(), folder.path()) { fail Refusal.inside_folder(out.text()) }
  if io.exists(out.path()) { fail Refusal.survey_exists(out.text()) }
  pages = scanning.scan(folder.path())
  count = pages.size

  // No file that's made once the survey exists can share a birth with a page that's in it.
  :woke = Timer.sleep(two_clock_ticks) else panic("nothing cancels main")
  io.save_new(out.path(), survey.encode(pages))
  Console.print("Surveyed {count.with_noun("page", "pages")}.")
}

fn compare(folder: cli.File, saved: cli.File, options: Compare) {
  claim never uses files except [files.read]

  // The pages that are compared are just those that were surveyed or scanned outside the folders.
  claim before plan.make_plan(was, now, aside) {
    (any survey.decode(_) returned surveyed {
      skipping.is_split(surveyed, was, aside.before, options.skipped_folders())
    })
      and any scanning.scan(_) returned scanned {
        skipping.is_split(scanned, now, aside.after, options.skipped_folders())
      }
  }

  var before = survey.decode(io.read(saved.path()))
  var after = scanning.scan(folder.path())
  skipped = skipping.set_aside(edit before, edit after, options.skipped_folders())
  made = plan.make_plan(before, after, skipped)
  if options.table {
    io.write_stdout(report.table_text(made.redirects))
    io.print_error(report.table_remarks(made, after).trim_suffix("\n"))  // It adds a newline.
  } else {
    io.write_stdout(report.full_text(made, after))
  }
}

fn main() -> u8 {
  options = cli.read<Options>("reshuffle") catch e { return cli.report(e) }
  match options.command {
    :survey(folder, out) => save_survey(folder, out)
    :compare(folder, saved, compare_options) => compare(folder, saved, compare_options)
  } catch e {
    return io.report(1, "reshuffle: {e}")
  }

  0
}
