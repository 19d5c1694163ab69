// What `survey` saves, and when it refuses.
import io
import server/scenarios {
  CommandResult, check_all_or_nothing, check_concurrent, main_host, read_file, read_file_bytes,
  run_command, write_file,
}
import system { FakeDisk }
import unix { FileControl, FileInfo }
import ../main { Files, refused, run_main, with_site, with_survey }
import ../scanning
import ../survey

fn files_on_disk() -> Map<Text, List<u8>> {
  var files = Map<Text, List<u8>>()
  main_host().edit_disk(disk => files = disk.files)
  files
}

fn time_taken<E>(work: fn() fails E) -> Duration {
  started = Clock.monotonic()
  work()
  Clock.monotonic() - started
}

test "a survey records every page" with scenarios {
  with_site(() => {
    expect run_command("survey kb saved") == CommandResult { stdout: "Surveyed 4 pages.\n" }
    saved = read_file_bytes("saved") else panic("nothing was saved")
    expect survey.decode(saved).keys().map(address => address.utf8_lossy())
      == ["/docs/a.md", "/docs/b.md", "/docs/c.md", "/index.md"]
  })
}

test "a survey holds the pages' lines, but not their text" with scenarios {
  with_site(() => {
    text = "Salaries\nThe director earns plenty.\n"
    write_file("kb/pay.md", text)
    expect run_command("survey kb saved").exit_code == 0
    saved = read_file_bytes("saved") else panic("nothing was saved")
    expect survey.decode(saved)["/pay.md".bytes].lines.size == 2
    expect not ["Salaries", "director", "plenty"].any(word => saved.contains(word))
  })
}

test "a survey replaces nothing, and stays out of the knowledge base" with scenarios {
  with_site(() => {
    expect run_command("survey kb other/index.md")
      == refused(`"other/index.md" already exists, and a survey never replaces a file`)
    expect read_file("other/index.md") == "other"
    expect run_command("survey kb kb/docs/saved")
      == refused(`"kb/docs/saved" is inside the knowledge base, so choose a place outside it`)
    expect run_command("survey nowhere saved") == refused("\"nowhere\": no such file or folder")
    expect read_file("saved") is none
  })
}

test "a refused command leaves the earlier survey as it was, and creates no file" with scenarios {
  files: Files = [("before/draft.md", "Draft\n"), ("after/faq/a.md", "A\n")]
  with_survey(files, page_count: 1, () => {
    earlier = files_on_disk()
    expect run_command("survey after saved")
      == refused(`"saved" already exists, and a survey never replaces a file`)
    expect run_command("survey after after/faq/saved")
      == refused(`"after/faq/saved" is inside the knowledge base, so choose a place outside it`)
    expect run_command("compare after before/draft.md") == refused("this isn't a survey")
    expect earlier.size == 3 and files_on_disk() == earlier
  })
}

// A fake disk takes time to read and save, which mustn't pass for the wait.
test "a survey waits for the clock that dates births to tick"
    with Fs, Disk, FileInfo, FileControl = FakeDisk.new() {
  Fs.write_file("kb/a", "a")
  disk_time = time_taken(() => io.save_new("other", survey.encode(scanning.scan("kb"))))
  expect time_taken(() => expect run_main("survey kb saved").exit_code == 0) > disk_time + 10ms
}

test "whatever fails, a survey is saved whole or not at all" with scenarios {
  with_site(() => check_all_or_nothing("survey kb saved"))
}

test "of two surveys at once under one name, only one is saved" with scenarios {
  with_site(() => check_concurrent("survey kb saved", "survey other saved"))
}
