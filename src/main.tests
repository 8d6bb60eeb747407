// These tests run the real main on a simulated machine.
import file_details
import json
import system
import tasks
import extra/tui
import server/scenarios {
  HostProcess, becomes_true, main_host, read_file, remove_file, run_command, start_command,
  write_file,
}
import ./helpers {
  at, example, first_junction, first_junction_keys, gentle_bend, stages_of, two_roads,
}
import ./junction { Junction, Stage, Yield }
import ./review
import ./svg

const saved_file = "corner/junction.json"

fn screen(running: HostProcess) -> Text {
  var pane = tui.Pane.new(100, 24, 0)
  _ = pane.push(running.terminal_output().bytes)
  pane.frame(0).text()
}

// Types the keys, and waits for the screen to show the text.
fn press(running: HostProcess, keys: Str, expected: Str) {
  running.type_text(keys)
  expect becomes_true(2s, () => screen(running).contains(expected))
}

fn start(folder: Str = "corner") -> HostProcess {
  running = start_command(folder, has_terminal: true)
  press(running, "", "1 Drawing")
  running
}

fn saved_names() -> List<Text> {
  drawn = json.decode<Junction>(read_file(saved_file) else return [])
  drawn.movements.map(movement => Text(movement.name))
}

test "a drawing is saved at q, Ctrl-C or SIGTERM, and opens again" with scenarios {
  scenarios.run(main, autostart: false, () => {
    first = start()
    first.type_text("wK\rq")
    expect first.wait_for_exit(2s) == 0 and saved_names() == ["P1"]

    second = start()
    second.type_text("wL\r\x03")
    expect second.wait_for_exit(2s) == 130 and saved_names() == ["P1", "P2"]

    third = start()
    press(third, "wJ\r", "Drew P3.")
    third.signal(:term)
    _ = third.wait_for_exit(6s)
    expect saved_names() == ["P1", "P2", "P3"]
  })
}

test "an edit survives a kill a second later" with scenarios {
  scenarios.run(main, autostart: false, () => {
    running = start()
    press(running, "wK\r", "Drew P1.")
    _ = tasks.sleep(1s)
    running.signal(:kill)
    expect saved_names() == ["P1"]
  })
}

test "of two copies at work on one folder, the slower says that it can't save" with scenarios {
  scenarios.run(main, autostart: false, () => {
    (first, second) = (start(), start())
    first.type_text("wK\r")
    expect becomes_true(2s, () => saved_names() == ["P1"])
    press(second, "wL\reOther\r", "Not saved")
    second.type_text("q")
    expect second.wait_for_exit(2s) == 1 and second.terminal_output().contains(`"name": "Other"`)
    expect saved_names() == ["P1"]
  })
}

test "a full disk is reported until there's room again" with scenarios {
  scenarios.run(main, autostart: false, () => {
    running = start()
    main_host().edit_disk(disk => disk.free_bytes = 0)
    press(running, "wK\r", "Not saved")
    main_host().edit_disk(disk => disk.free_bytes = 1_000_000)
    expect becomes_true(2s, () => not screen(running).contains("Not saved"))
    expect saved_names() == ["P1"]
  })
}

// Draws README.md's first junction, and waits until it's saved.
fn start_first_junction() -> HostProcess {
  running = start()
  press(running, first_junction_keys, "Drew P1.")
  expect becomes_true(2s, () => saved_names() == ["C1", "P1"])
  running
}

const move_stop_line_back = "\tmHH\r"

fn quit(running: HostProcess) -> Int? {
  running.type_text("q")
  running.wait_for_exit(2s)
}

fn has_printed_junction(running: HostProcess) -> Bool {
  running.terminal_output().contains(`"stop_lines"`)
}

fn remove_folder() {
  main_host().edit_disk(disk => {
    disk.files.retain((path, _) => not path.contains("corner"))
    disk.folders.retain((path, _) => not path.contains("corner"))
  })
}

test "quitting writes a junction afresh if its folder was deleted" with scenarios {
  scenarios.run(main, autostart: false, () => {
    running = start_first_junction()
    remove_folder()
    expect read_file(saved_file) is none
    expect quit(running) == 0 and not has_printed_junction(running)

    again = start()
    expect screen(again).contains("C1     3") and screen(again).contains("P1  5")
  })
}

test "the next edit writes a deleted junction afresh" with scenarios {
  is_folder_gone = each(false, true)
  scenarios.run(main, autostart: false, () => {
    running = start_first_junction()
    if is_folder_gone { remove_folder() } else { remove_file(saved_file) }
    press(running, move_stop_line_back, "Moved S1.")
    expect becomes_true(2s, () => saved_names() == ["C1", "P1"])
    expect not running.terminal_output().contains("Not saved")
    expect quit(running) == 0

    again = start()
    expect screen(again).contains("C1     4") and screen(again).contains("P1  4")
  })
}

test "quitting prints the junction if another was copied over it" with scenarios {
  scenarios.run(main, autostart: false, () => {
    running = start_first_junction()
    mine = read_file(saved_file) else panic("it was saved")
    write_file(saved_file, project.encode(two_roads()))
    expect quit(running) == 1 and running.terminal_output().replace("\r", "").contains(mine)
    expect read_file(saved_file) == project.encode(two_roads())
  })
}

test "quitting prints the junction if its file can't be read, or written afresh" with scenarios {
  is_full = each(false, true)
  scenarios.run(main, autostart: false, () => {
    running = start_first_junction()
    if is_full { remove_file(saved_file) }
    main_host().edit_disk(disk => {
      if is_full { disk.free_bytes = 0 } else { disk.denied = [saved_file] }
    })

    expect quit(running) == 1 and has_printed_junction(running)
  })
}

test "quitting needs no room on the disk if the junction is still there" with scenarios {
  scenarios.run(main, autostart: false, () => {
    running = start_first_junction()
    main_host().edit_disk(disk => disk.free_bytes = 0)
    expect quit(running) == 0 and not has_printed_junction(running)
  })
}

test "with no edit, quitting leaves a deleted junction deleted" with scenarios {
  scenarios.run(main, autostart: false, () => {
    expect quit(start_first_junction()) == 0
    running = start()
    press(running, "23", "A stage is")
    remove_file(saved_file)
    expect quit(running) == 0 and not has_printed_junction(running)
    expect read_file(saved_file) is none
  })
}

// What I do, or what's done to the folder behind my back.
type SaveStep = add_stage | undo | look | export | wait | delete_file | delete_folder | copy_over

fn with_stages(count: Size) -> Text {
  project.encode(Junction { ..two_roads(), stages: List.filled(count, Stage()) })
}

test "whatever becomes of the file, my work is in it or printed, and nobody else's is lost" (
  steps: List<SaveStep>,
  is_interrupted: Bool,
) with scenarios {
  theirs = project.encode(gentle_bend(-8, -1))
  scenarios.run(main, autostart: false, () => {
    write_file(saved_file, with_stages(0))
    running = start()
    var stages: Size = 0, is_edited = false, is_save_due = false, is_theirs = false
    for step in steps.first_items(12) {
      match step {
        :add_stage => {
          stages += 1
          press(running, "3a", "Added stage {stages}.")
          (is_edited, is_save_due) = (true, true)
        }
        :undo if stages == 0 => press(running, "3u", "There's nothing to undo.")
        :undo => {
          running.type_text("u")
          (stages, is_save_due) = (stages - 1, true)
        }
        :look => press(running, "12", "Seconds from the end")
        :export => {
          notice = notice_of_export(running)
          expect notice.contains("Wrote ") and notice.contains(changed_warning) == is_theirs
          expect not notice.contains("can't be read")
        }
        :wait => {
          _ = tasks.sleep(1s)
          if is_save_due {
            expect screen(running).contains("Not saved") == is_theirs
            expect is_theirs or read_file(saved_file) == with_stages(stages)
            is_save_due = is_theirs
          }
        }
        :delete_file | :delete_folder => {
          if step is :delete_file { remove_file(saved_file) } else { remove_folder() }

          // A save that was due may have been made just before this.
          (is_theirs, is_save_due) = (false, is_theirs and is_save_due)
        }
        :copy_over => {
          write_file(saved_file, theirs)
          (is_theirs, is_save_due) = (true, is_theirs and is_save_due)
        }
      }
    }

    before = read_file(saved_file)
    running.type_text(if is_interrupted { "\x03" } else { "q" })
    is_unsaved = is_edited and is_theirs
    expect running.wait_for_exit(2s)
      == if is_unsaved { 1 } else if is_interrupted { 130 } else { 0 }
    expect has_printed_junction(running) == is_unsaved
    if is_unsaved {
      expect running.terminal_output().replace("\r", "").contains(with_stages(stages))
    }

    expect read_file(saved_file)
      == if is_edited and not is_theirs { with_stages(stages) } else { before }
  })
}

test "a file that isn't a valid junction is left alone" with scenarios {
  (good, mark) = (project.encode(two_roads()), Yield { movement: "C1", to: "P1" })
  (text, reason) = each(
    ("shopping list", "isn't valid"),
    (good.replace("11.10", "0"), "arriving_speed"),
    (good.replace(`"C2"`, `"C1"`), "The name C1 is used twice."),
    (good.replace(`"yields"`, `"signals"`), "a newer one may have saved it"),
    (
      project.encode(Junction { ..two_roads(), stages: stages_of([["C1", "C1"]]) }),
      "C1 is in stage 1 twice.",
    ),
    (
      project.encode(Junction { ..two_roads(), yields: [mark, mark] }),
      "C1 is marked twice to yield to P1.",
    ),
  )

  scenarios.run(main, autostart: false, () => {
    write_file(saved_file, text)
    ended = run_command("corner")
    expect ended.exit_code == 1 and ended.stderr.contains(reason) and read_file(saved_file) == text
  })
}

test "a stage that was edited by hand is held to the rule" with scenarios {
  scenarios.run(main, autostart: false, () => {
    write_file(saved_file, project.encode(Junction {
      ..two_roads(),
      stages: stages_of([["C1", "C2"]]),
    }))

    press(start(), "", "C2 is out of stage 1")
  })
}

test "a junction from before bends were exact opens, and says what had to change" with scenarios {
  var drawn = Junction { ..gentle_bend(-8, -1), stages: stages_of([["C1", "P1"]]) }
  drawn.stop_lines[0].ends = [at(-20, -1.3), at(-20, -0.3)]
  scenarios.run(main, autostart: false, () => {
    write_file(saved_file, project.encode(drawn))
    running = start()
    press(running, "", "S1 was lengthened to reach a bent path, so check it. P1 is out of stage 1")
    running.type_text("q")
    expect running.wait_for_exit(2s) == 0 and read_file(saved_file) == project.encode(drawn)
  })
}

test "a stage's time in a file has to be whole seconds from 1 to 300" with scenarios {
  text = with_stages(1).replace(`"seconds": 10`, `"seconds": ` + each("0", "301", "2.5", "null"))
  scenarios.run(main, autostart: false, () => {
    write_file(saved_file, text)
    ended = run_command("corner")
    expect ended.exit_code == 1 and ended.stderr.contains("seconds")
    expect read_file(saved_file) == text
  })
}

test "a set length in a file has to be whole seconds from 0 to 600" with scenarios {
  text = project.encode(Junction { ..first_junction(), set_length: 60 })
    .replace(`"set_length": 60`, `"set_length": ` + each("601", "-1", "60.5", "null", `"60"`))
  scenarios.run(main, autostart: false, () => {
    write_file(saved_file, text)
    ended = run_command("corner")
    expect ended.exit_code == 1 and ended.stderr.contains("set_length")
    expect read_file(saved_file) == text
  })
}

fn without_set_length(saved: Str) -> Text {
  older = saved.replace(",\n  \"set_length\": 0", "")
  expect not older.contains("set_length")
  older
}

test "a junction from before lengths could be set has none, and is saved at an edit"
    with scenarios {
  older = without_set_length(with_stages(2))
  scenarios.run(main, autostart: false, () => {
    write_file(saved_file, older)
    expect quit(start()) == 0 and read_file(saved_file) == older

    running = start()
    press(running, "3a", "Added stage 3.")
    expect quit(running) == 0 and read_file(saved_file) == with_stages(3)
  })
}

test "a junction from before stages had times gives each 10 s, and is saved at an edit"
    with scenarios {
  older = without_set_length(with_stages(0))
    .replace(`"stet_version": 2,`, "")
    .replace(`"stages": []`, `"stages": [[], []]`)
  scenarios.run(main, autostart: false, () => {
    write_file(saved_file, older)
    expect quit(start()) == 0 and read_file(saved_file) == older

    running = start()
    press(running, "3a", "Added stage 3.")
    expect quit(running) == 0 and read_file(saved_file) == with_stages(3)
    expect with_stages(3).count(`"seconds": 10`) == 3
  })
}

test "it says so if there's no terminal" with scenarios {
  scenarios.run(main, autostart: false, () => {
    ended = run_command("corner")
    expect ended.exit_code == 1 and ended.stderr.contains("can't use the terminal")
  })
}

test "o exports what's on the screen, or says that it couldn't" with scenarios {
  scenarios.run(main, autostart: false, () => {
    write_file(saved_file, project.encode(two_roads()))
    running = start()
    press(running, "\tmg-31\r\ro", "Wrote ")
    expect read_file("corner/drawing.svg") is some(text) and text.contains("C1 to C2: 7 s")
    expect read_file("corner/pauses.csv") is some(table) and table.contains("C1,,7,8")
    expect read_file("corner/review.html") is some(page) and page.contains("<td>7</td><td>8</td>")

    main_host().edit_disk(disk => disk.free_bytes = 0)
    press(running, "o", "The export failed")
  })
}

const export_names: List<Text> = ["review.html", "pauses.csv", "drawing.svg", "cycle.csv"]

// The exported files that the screen names.
fn named_files(running: HostProcess) -> List<Text> {
  export_names.filter(name => screen(running).contains(name))
}

fn exported_files() -> List<Text?> { export_names.map(name => read_file("corner/{name}")) }

test "o asks before it replaces my own drawing" with scenarios {
  scenarios.run(main, autostart: false, () => {
    write_file("corner/drawing.svg", "survey")
    running = start_first_junction()
    press(running, "o", "o again")
    expect named_files(running) == ["drawing.svg"]
      and exported_files() == [none, none, "survey", none]

    press(running, "2", "Seconds from the end")
    expect not screen(running).contains("o again")
    press(running, "o", "o again")
    expect exported_files() == [none, none, "survey", none]

    press(running, "o", "Wrote review.html, pauses.csv, drawing.svg and cycle.csv")
    expect exported_files()[..3].all(file => file is some(text) and text.contains("C1"))
    expect read_file("corner/cycle.csv") is some(greens) and greens.ends_with(",cycle\r\n")

    press(running, "1{move_stop_line_back}", "Moved S1.")
    press(running, "o", "Wrote ")
    expect read_file("corner/pauses.csv") is some(table) and table.ends_with("C1,,4\r\nP1,4,\r\n")
    expect read_file("corner/drawing.svg") is some(text) and text.contains("P1 to C1: 4 s")
    expect read_file("corner/review.html") is some(page) and page.contains("<td>4</td>")
  })
}

test "o asks before it replaces my own cycle.csv, and then exports the cycle as it is now"
    with scenarios {
  scenarios.run(main, autostart: false, () => {
    write_file(saved_file, project.encode(first_junction()))
    write_file("corner/cycle.csv", "mine")
    running = start()
    press(running, "o", "o again")
    expect named_files(running) == ["cycle.csv"] and exported_files() == [none, none, none, "mine"]
    press(running, "o", "Wrote ")
    expect exported_files() == exports_of(first_junction()).map(text => some(text))

    press(running, "3e30\r", "Stage 1 lasts 30 s.")
    press(running, "o", "Wrote ")
    expect read_file("corner/cycle.csv") is some(greens)
      and greens.ends_with("C1,0,30,30,48\r\nP1,33,43,10,48\r\n")
  })
}

test "the stages' times and order open again as they were left" with scenarios {
  scenarios.run(main, autostart: false, () => {
    write_file(saved_file, project.encode(first_junction()))
    first = start()
    press(first, "3e30\r1{move_stop_line_back}4", "34 to 44")
    press(first, "u", "33 to 43")
    expect quit(first) == 0

    second = start()
    press(second, "4", "33 to 43")
    press(second, "3>4", "15 to 45")
    expect quit(second) == 0
    press(start(), "4", "15 to 45")
  })
}

test "a set length is exported, and opens again as it was left" with scenarios {
  scenarios.run(main, autostart: false, () => {
    write_file(saved_file, project.encode(first_junction()))
    first = start()
    press(first, "4e60\ro", "Wrote ")
    expect read_file("corner/cycle.csv") is some(greens)
      and greens.ends_with(
        "movement,start,end,seconds,cycle\r\nC1,0,42,42,60\r\nP1,45,55,10,60\r\n"
      )
    press(first, "u", "The cycle is 28 s.")
    press(first, "r", "The cycle is 60 s.")
    expect quit(first) == 0
    press(start(), "4", "The cycle is 60 s.")
  })
}

test "o repeats an earlier run's export, but asks before it loses my comment" with scenarios {
  scenarios.run(main, autostart: false, () => {
    first = start_first_junction()
    press(first, "o", "Wrote ")
    expect quit(first) == 0

    running = start()
    press(running, "o", "Wrote ")
    commented = "{read_file("corner/pauses.csv") else panic("it was exported")}Check P1\r\n"
    write_file("corner/pauses.csv", commented)
    press(running, "o", "o again")
    expect named_files(running) == ["pauses.csv"]
    expect quit(running) == 0 and read_file("corner/pauses.csv") == commented
  })
}

test "o asks again if another file has come in the way, and names all four" with scenarios {
  scenarios.run(main, autostart: false, () => {
    write_file("corner/drawing.svg", "mine")
    running = start_first_junction()
    press(running, "o", "o again")
    for name in export_names { write_file("corner/{name}", "mine") }
    press(running, "o", "review.html")
    expect screen(running).contains(
      "Not exported. Press o again to replace review.html, pauses.csv, drawing.svg and\ncycle.csv."
    )
    expect exported_files() == ["mine", "mine", "mine", "mine"]
    press(running, "o", "Wrote ")
  })
}

// Edits, looks, and keys that have no job, such as z, F5, Ctrl-L, Ctrl-O and a pasted o.
const other_keys = [
  "1wK\r", "3a", "3a ", "u", "2", "4", "l", "??", "\x1b", "z", "O", "\x1b[15~", "\x0c", "\x0f",
  "\x1b[200~o\x1b[201~",
]

type FileIndex = Int where 0 <= it <= 3

type ExportStep =
  | export
  | export_twice
  | other_key(u8)
  | restart
  | write_own(FileIndex)
  | delete(FileIndex)
  | put_back_first_export(FileIndex)

fn exports_of(drawn: Junction) -> List<Text> {
  shown = Plan.of(drawn)
  [
    review.page(shown).text(),
    review.pauses_csv(shown),
    svg.drawing(shown).xml(),
    review.cycle_csv(shown),
  ]
}

// The ticket's rule for o: what this run last exported, and what the question on the screen named.
type ExportModel { last: List<Text> = [], told: List<Text> = [] }

fn ExportModel.press_o(edit self, running: HostProcess) {
  fresh = exports_of(json.decode<Junction>(read_file(saved_file) else panic("it's saved")))
  before = exported_files()
  var in_the_way = List<Text>()
  for i, found in before {
    if found is some(text) and text != fresh[i] and @last.get(i) != text {
      in_the_way.push(export_names[i])
    }
  }

  running.type_text("o")
  _ = tasks.sleep(1s)
  if in_the_way.all(name => @told.has(name)) {
    expect exported_files() == fresh.map(text => some(text)) and screen(running).contains("Wrote ")
    (@last, @told) = (fresh, [])
  } else {
    expect exported_files() == before and named_files(running) == in_the_way
    @told = in_the_way
  }
}

test "an export replaces only its own files, and those that it has just named" (
  steps: List<ExportStep>,
) with scenarios {
  scenarios.run(main, autostart: false, () => {
    write_file(saved_file, project.encode(two_roads()))
    var running = start(), model = ExportModel {}
    for step in steps.first_items(12) {
      match step {
        :export => model.press_o(running)
        :export_twice => for _ in 0..2 { model.press_o(running) }
        :other_key(choice) => {
          running.type_text(other_keys[choice % other_keys.size])
          _ = tasks.sleep(1s)
          model.told = []
        }
        :restart => {
          expect quit(running) == 0
          (running, model) = (start(), ExportModel {})
        }
        :write_own(i) => write_file("corner/{export_names[i]}", "mine")
        :delete(i) => remove_file("corner/{export_names[i]}")
        :put_back_first_export(i) =>
          write_file("corner/{export_names[i]}", exports_of(two_roads())[i])
      }

      expect screen(running).contains("o again") == not model.told.is_empty()
    }
  })
}

fn make_link(target: Str, name: Str) {
  main_host().edit_disk(disk => with Fs, Disk, FileInfo, FileControl = edit disk {
    file_details.make_symlink(system.any_path(target), system.any_path(name)) catch e {
      panic("can't make the link: {e}")
    }
  })
}

// With one space between each, however the lines wrap.
fn screen_words(running: HostProcess) -> Text {
  screen(running).words().map(word => Text(word)).join(" ")
}

// Presses o, and waits for the screen to settle, since its notice may be the same as before.
fn notice_of_export(running: HostProcess) -> Text {
  running.type_text("o")
  _ = tasks.sleep(1s)
  screen_words(running)
}

test "o never writes through a link to my junction" with scenarios {
  mine = project.encode(example())
  scenarios.run(main, autostart: false, () => {
    write_file(saved_file, mine)
    make_link("junction.json", "corner/cycle.csv")
    running = start()
    for _ in 0..3 {
      notice = notice_of_export(running)
      expect read_file(saved_file) == mine
      expect notice.contains("cycle.csv is a symbolic link") and not notice.contains("again")
      expect exported_files()[..3] == [none, none, none]
    }
  })
}

// What has an exported file's name.
table Occupant       | link_target: Str? {
  own_file           | none
  link_to_junction   | "junction.json"
  link_to_notes      | "notes.txt"
  link_out_of_folder | "../notes.txt"
  link_to_nothing    | "gone.txt"
}

// junction.json is a link to one of the four names, perhaps by way of another link.
data JunctionLink { to: FileIndex, is_indirect: Bool, is_broken: Bool }

fn files_on_disk() -> Map<Text, List<u8>> { main_host().edit_disk(disk => copy disk.files) }

test "whatever is linked, an export changes only its own four files, and none if one is a link" (
  occupants: List<(FileIndex, Occupant)>,
  junction_link: JunctionLink?,
  is_folder_linked: Bool,
) with scenarios {
  scenarios.run(main, autostart: false, () => {
    for notes in ["notes.txt", "corner/notes.txt"] { write_file(notes, "my notes") }
    make_link("corner", "shortcut")
    var reasons = Map<Text, Text>()
    if junction_link is some(link) {
      target = export_names[link.to]
      if not link.is_broken { write_file("corner/{target}", project.encode(two_roads())) }
      make_link(target, "corner/latest.json")
      make_link(if link.is_indirect { "latest.json" } else { target }, saved_file)
      reasons[target] = "junction.json links to {target}"
    } else {
      write_file(saved_file, project.encode(two_roads()))
    }

    for index, occupant in Map.of_pairs(occupants) {
      name = export_names[index]
      if reasons.has(name) { continue }
      if occupant.link_target is some(target) {
        make_link(target, "corner/{name}")
        reasons[name] = "{name} is a symbolic link"
      } else {
        write_file("corner/{name}", "mine")
      }
    }

    var expected = files_on_disk()
    if reasons.is_empty() {
      for i, text in exports_of(two_roads()) {
        expected["corner/{export_names[i]}"] = copy text.bytes
      }
    }

    running = start(if is_folder_linked { "shortcut" } else { "corner" })
    notices = List.filled_by(3, _ => notice_of_export(running))
    expect quit(running) == 0 and files_on_disk() == expected
    if reasons.is_empty() { return }

    for notice in notices {
      expect reasons.all((_, reason) => notice.contains(reason)) and not notice.contains("again")
      expect export_names.all(name => notice.contains(name) == reasons.has(name))
    }
  })
}

test "agreeing to replace a file doesn't let o write through a link that has taken its place"
    with scenarios {
  scenarios.run(main, autostart: false, () => {
    for name in ["notes.txt", "review.html"] { write_file("corner/{name}", "mine") }
    running = start_first_junction()
    press(running, "o", "o again")
    remove_file("corner/review.html")
    make_link("notes.txt", "corner/review.html")
    press(running, "o", "review.html is a symbolic link")
    expect read_file("corner/notes.txt") == "mine"
  })
}

const changed_warning = "junction.json has changed. The files show your junction, and not that one."

fn with_slower_crosswalk(take drawn: Junction) -> Text {
  drawn.movements[drawn.find_movement("P1") else panic("it has one")].timing.clearing_speed = 0.8
  project.encode(drawn)
}

test "each export warns that junction.json has changed, and leaves it alone" with scenarios {
  scenarios.run(main, autostart: false, () => {
    write_file(saved_file, project.encode(example()))
    running = start()
    write_file(saved_file, with_slower_crosswalk(example()))
    for _ in 0..2 {
      notice = notice_of_export(running)
      expect notice.contains(changed_warning) and notice.contains("Wrote ")
      expect exported_files() == exports_of(example()).map(text => some(text))
    }

    expect quit(running) == 0 and not has_printed_junction(running)
    expect read_file(saved_file) == with_slower_crosswalk(example())
  })
}

test "an export warns if junction.json can't be read" with scenarios {
  is_loop = each(false, true)
  scenarios.run(main, autostart: false, () => {
    running = start()
    if is_loop {
      main_host().edit_disk(disk => disk.folders["corner"] = true)
      make_link("junction.json", saved_file)
    } else {
      write_file(saved_file, "")
      main_host().edit_disk(disk => disk.denied = [saved_file])
    }

    notice = notice_of_export(running)
    expect notice.contains("junction.json can't be read. The files show your junction, and not")
    expect exported_files() == exports_of(Junction {}).map(text => some(text))
  })
}

test "a set length that's too short is mentioned the next day, on opening and at o" with scenarios {
  too_short = "The set length of 30 s is 10 s too short."
  scenarios.run(main, autostart: false, () => {
    write_file(saved_file, project.encode(example()))
    first = start()
    press(first, "4e30\r", too_short)
    expect quit(first) == 0

    running = start()
    expect screen(running).contains(too_short)
    notice = notice_of_export(running)
    expect notice.contains(too_short) and notice.contains("Wrote ")
    expect read_file("corner/cycle.csv") == review.cycle_csv(Plan.of(example()))

    write_file(saved_file, with_slower_crosswalk(Junction { ..example(), set_length: 30 }))
    press(running, "o", changed_warning)
    expect screen(running).contains(too_short)
  })
}

type NearLength = Int where 0 <= it <= 45

test "opening and each export mention just a length that's too short, and hide no other warning" (
  set_length: NearLength,
  has_stages: Bool,
  is_changed: Bool,
  has_long_names: Bool,
  last_screen: app.Screen,
) with scenarios {
  // C2 can't stay with C1, which opening warns of too.
  var drawn = Junction { ..example(), set_length }
  drawn.stages[0].members.push("C2")
  if not has_stages { drawn.stages.clear() }
  if has_long_names {
    for name in ["C3", "C4", "P1", "P2"] { drawn.rename(name, name + "w".repeat(200)) }
  }

  is_short = has_stages and 0 < set_length < 40
  warning = "The set length of {set_length} s is {40 - set_length} s too short."
  scenarios.run(main, autostart: false, () => {
    write_file(saved_file, project.encode(drawn))
    running = start()
    opening = screen_words(running)
    expect opening.contains(warning) == is_short and opening.contains("too short") == is_short
    expect opening.contains("C2 is out of stage 1: it conflicts with C1, and neither") == has_stages

    if is_changed { write_file(saved_file, "") }
    running.type_text("{last_screen.key}")
    for _ in 0..2 {
      notice = notice_of_export(running)
      expect notice.contains("{warning} Wrote ") == is_short
      expect notice.contains("too short") == is_short and notice.contains("in corner.")
      expect notice.contains(changed_warning) == is_changed
    }
  })
}
