import file_details
import io
import json
import system
import tasks
import server/scenarios { HostProcess, main_host, read_file, remove_file, write_file }
import ../app
import ../helpers { example, first_junction, two_roads }
import ../junction { Junction, Stage }
import ../plan { Plan }
import ../project
import ../review
import ../svg
import ./machine {
  changed_warning, has_printed_junction, move_stop_line_back, notice_of_export, on_machine, press,
  quit, saved_file, screen, screen_words, start, start_first_junction,
}

const export_names: List<Text> = ["review.html", "pauses.csv", "drawing.svg", "cycle.csv"]

// Edits, looks, and keys that have no job, such as z, F5, Ctrl-L, Ctrl-O and a pasted o.
const other_keys = [
  "1wK\r", "3a", "3a ", "u", "2", "4", "l", "??", "\x1b", "z", "O", "\x1b[15~", "\x0c", "\x0f",
  "\x1b[200~o\x1b[201~",
]

type FileIndex = Int where 0 <= it <= 3

type NearLength = Int where 0 <= it <= 45

type ExportStep =
  | export
  | export_twice
  | other_key(u8)
  | restart
  | write_own(FileIndex)
  | delete(FileIndex)
  | put_back_first_export(FileIndex)

// What has an exported file's name.
table Occupant       | link_target: Str? {
  own_file           | none
  link_to_junction   | "junction.json"
  link_to_notes      | "notes.txt"
  link_out_of_folder | "../notes.txt"
  link_to_nothing    | "gone.txt"
}

// junction.json is a link to one of the four names, perhaps by way of another link.
data JunctionLink { to: FileIndex, is_indirect: Bool, is_broken: Bool }

// The exported files that the screen names.
fn named_files(running: HostProcess) -> List<Text> {
  export_names.filter(name => screen(running).contains(name))
}

fn exported_files() -> List<Text?> { export_names.map(name => read_file("corner/{name}")) }

fn exports_of(drawn: Junction) -> List<Text> {
  shown = Plan.of(drawn)
  [
    review.page(shown).text(),
    review.pauses_csv(shown),
    svg.drawing(shown).xml(),
    review.cycle_csv(shown),
  ]
}

fn files_on_disk() -> Map<Text, List<u8>> { main_host().edit_disk(disk => copy disk.files) }

fn make_link(target: Str, name: Str) {
  main_host().edit_disk(disk => with Fs, Disk, FileInfo, FileControl = edit disk {
    file_details.make_symlink(system.any_path(target), system.any_path(name)) catch e {
      panic("can't make the link: {e}")
    }
  })
}

// `remove_file` leaves a link in place. A real removal waits, so it can't be inside `edit_disk`.
fn remove_link(name: Str) {
  var taken = main_host().edit_disk(disk => replace(edit disk, system.FakeDisk.new()))
  with Fs, Disk, FileInfo, FileControl = edit taken { io.remove(system.any_path(name)) }
  main_host().edit_disk(disk => swap(edit disk, edit taken))
}

fn with_slower_crosswalk(take drawn: Junction) -> Text {
  drawn.movements[drawn.find_movement("P1") else panic("it has one")].timing.clearing_speed = 0.8
  project.encode(drawn)
}

// A model of when o writes and when it asks. It keeps what this run last exported, and the files
// that the question on the screen named.
type ExportModel { last: List<Text> = [], told: List<Text> = [] }

fn ExportModel.press_o(edit self, running: HostProcess) {
  fresh = exports_of(json.decode<Junction>(read_file(saved_file) else panic("it's saved")))
  before = exported_files()
  var in_the_way = List<Text>()
  for i, found in before {
    if found is some(text) and text != fresh[i] and @last.get(i) != text {
      in_the_way.push(export_names[i])
    }
  }

  running.type_text("o")
  _ = tasks.sleep(1s)
  if in_the_way.all(name => @told.has(name)) {
    expect exported_files() == fresh.map(text => some(text)) and screen(running).contains("Wrote ")
    (@last, @told) = (fresh, [])
  } else {
    expect exported_files() == before and named_files(running) == in_the_way
    @told = in_the_way
  }
}

test "o exports what's on the screen, or says that it couldn't" with scenarios {
  on_machine(() => {
    write_file(saved_file, project.encode(two_roads()))
    running = start()
    press(running, "\tmg-31\r\ro", "Wrote ")
    expect read_file("corner/drawing.svg") is some(text) and text.contains("C1 to C2: 7 s")
    expect read_file("corner/pauses.csv") is some(table) and table.contains("C1,,7,8")
    expect read_file("corner/review.html") is some(page) and page.contains("<td>7</td><td>8</td>")

    main_host().edit_disk(disk => disk.free_bytes = 0)
    press(running, "o", "The export failed")
  })
}

test "o asks before it replaces my own drawing" with scenarios {
  on_machine(() => {
    write_file("corner/drawing.svg", "survey")
    running = start_first_junction()
    press(running, "o", "o again")
    expect named_files(running) == ["drawing.svg"]
      and exported_files() == [none, none, "survey", none]

    press(running, "2", "Seconds from the end")
    expect not screen(running).contains("o again")
    press(running, "o", "o again")
    expect exported_files() == [none, none, "survey", none]

    press(running, "o", "Wrote review.html, pauses.csv, drawing.svg and cycle.csv")
    expect exported_files()[..3].all(file => file is some(text) and text.contains("C1"))
    expect read_file("corner/cycle.csv") is some(greens) and greens.ends_with(",cycle\r\n")

    press(running, "1{move_stop_line_back}", "Moved S1.")
    press(running, "o", "Wrote ")
    expect read_file("corner/pauses.csv") is some(table) and table.ends_with("C1,,4\r\nP1,4,\r\n")
    expect read_file("corner/drawing.svg") is some(text) and text.contains("P1 to C1: 4 s")
    expect read_file("corner/review.html") is some(page) and page.contains("<td>4</td>")
  })
}

test "o asks before it replaces my own cycle.csv, and then exports the cycle as it is now"
    with scenarios {
  on_machine(() => {
    write_file(saved_file, project.encode(first_junction()))
    write_file("corner/cycle.csv", "mine")
    running = start()
    press(running, "o", "o again")
    expect named_files(running) == ["cycle.csv"] and exported_files() == [none, none, none, "mine"]
    press(running, "o", "Wrote ")
    expect exported_files() == exports_of(first_junction()).map(text => some(text))

    press(running, "3e30\r", "Stage 1 lasts 30 s.")
    press(running, "o", "Wrote ")
    expect read_file("corner/cycle.csv") is some(greens)
      and greens.ends_with("C1,0,30,30,48\r\nP1,33,43,10,48\r\n")
  })
}

test "o repeats an earlier run's export, but asks before it loses my comment" with scenarios {
  on_machine(() => {
    first = start_first_junction()
    press(first, "o", "Wrote ")
    expect quit(first) == 0

    running = start()
    press(running, "o", "Wrote ")
    commented = "{read_file("corner/pauses.csv") else panic("it was exported")}Check P1\r\n"
    write_file("corner/pauses.csv", commented)
    press(running, "o", "o again")
    expect named_files(running) == ["pauses.csv"]
    expect quit(running) == 0 and read_file("corner/pauses.csv") == commented
  })
}

test "o asks again if another file has come in the way, and names all four" with scenarios {
  on_machine(() => {
    write_file("corner/drawing.svg", "mine")
    running = start_first_junction()
    press(running, "o", "o again")
    for name in export_names { write_file("corner/{name}", "mine") }
    press(running, "o", "review.html")
    expect screen(running).contains(
      "Not exported. Press o again to replace review.html, pauses.csv, drawing.svg and\ncycle.csv."
    )
    expect exported_files() == ["mine", "mine", "mine", "mine"]
    press(running, "o", "Wrote ")
  })
}

test "an export replaces only its own files, and those that it has just named" (
  steps: List<ExportStep>,
) with scenarios {
  on_machine(() => {
    write_file(saved_file, project.encode(two_roads()))
    var running = start(), model = ExportModel {}
    for step in steps.first_items(12) {
      match step {
        :export => model.press_o(running)
        :export_twice => for _ in 0..2 { model.press_o(running) }
        :other_key(choice) => {
          running.type_text(other_keys[choice % other_keys.size])
          _ = tasks.sleep(1s)
          model.told = []
        }
        :restart => {
          expect quit(running) == 0
          (running, model) = (start(), ExportModel {})
        }
        :write_own(i) => write_file("corner/{export_names[i]}", "mine")
        :delete(i) => remove_file("corner/{export_names[i]}")
        :put_back_first_export(i) =>
          write_file("corner/{export_names[i]}", exports_of(two_roads())[i])
      }

      expect screen(running).contains("o again") == not model.told.is_empty()
    }
  })
}

test "o never writes through a link to my junction" with scenarios {
  mine = project.encode(example())
  on_machine(() => {
    write_file(saved_file, mine)
    make_link("junction.json", "corner/cycle.csv")
    running = start()
    for _ in 0..3 {
      notice = notice_of_export(running)
      expect read_file(saved_file) == mine
      expect notice.contains("cycle.csv is a symbolic link") and not notice.contains("again")
      expect exported_files()[..3] == [none, none, none]
    }
  })
}

test "o asks about my own file only once a link has been dealt with" with scenarios {
  on_machine(() => {
    write_file("corner/drawing.svg", "mine")
    make_link("gone.txt", "corner/cycle.csv")
    running = start_first_junction()
    press(
      running,
      "o",
      "Not exported, since that could change another file.\ncycle.csv is a symbolic link.",
    )
    expect named_files(running) == ["cycle.csv"]

    remove_link("corner/cycle.csv")
    press(running, "o", "Not exported. Press o again to replace drawing.svg.")
    press(running, "o", "Wrote ")
    drawn = Junction { ..first_junction(), stages: [] }
    expect exported_files() == exports_of(drawn).map(text => some(text))
  })
}

test "agreeing to replace a file doesn't let o write through a link that has taken its place"
    with scenarios {
  on_machine(() => {
    for name in ["notes.txt", "review.html"] { write_file("corner/{name}", "mine") }
    running = start_first_junction()
    press(running, "o", "o again")
    remove_file("corner/review.html")
    make_link("notes.txt", "corner/review.html")
    press(running, "o", "review.html is a symbolic link")
    expect read_file("corner/notes.txt") == "mine"
  })
}

test "whatever is linked, an export changes only its own four files, and none if one is a link" (
  occupants: List<(FileIndex, Occupant)>,
  junction_link: JunctionLink?,
  is_folder_linked: Bool,
) with scenarios {
  on_machine(() => {
    for notes in ["notes.txt", "corner/notes.txt"] { write_file(notes, "my notes") }
    make_link("corner", "shortcut")
    var reasons = Map<Text, Text>()
    if junction_link is some(link) {
      target = export_names[link.to]
      if not link.is_broken { write_file("corner/{target}", project.encode(two_roads())) }
      make_link(target, "corner/latest.json")
      make_link(if link.is_indirect { "latest.json" } else { target }, saved_file)
      reasons[target] = "junction.json links to {target}"
    } else {
      write_file(saved_file, project.encode(two_roads()))
    }

    for index, occupant in Map.of_pairs(occupants) {
      name = export_names[index]
      if reasons.has(name) { continue }
      if occupant.link_target is some(target) {
        make_link(target, "corner/{name}")
        reasons[name] = "{name} is a symbolic link"
      } else {
        write_file("corner/{name}", "mine")
      }
    }

    var expected = files_on_disk()
    if reasons.is_empty() {
      for i, text in exports_of(two_roads()) {
        expected["corner/{export_names[i]}"] = copy text.bytes
      }
    }

    running = start(if is_folder_linked { "shortcut" } else { "corner" })
    notices = List.filled_by(3, _ => notice_of_export(running))
    expect quit(running) == 0 and files_on_disk() == expected
    if reasons.is_empty() { return }

    for notice in notices {
      expect reasons.all((_, reason) => notice.contains(reason)) and not notice.contains("again")
      expect export_names.all(name => notice.contains(name) == reasons.has(name))
    }
  })
}

test "each export warns that junction.json has changed, and leaves it alone" with scenarios {
  on_machine(() => {
    write_file(saved_file, project.encode(example()))
    running = start()
    write_file(saved_file, with_slower_crosswalk(example()))
    for _ in 0..2 {
      notice = notice_of_export(running)
      expect notice.contains(changed_warning) and notice.contains("Wrote ")
      expect exported_files() == exports_of(example()).map(text => some(text))
    }

    expect quit(running) == 0 and not has_printed_junction(running)
    expect read_file(saved_file) == with_slower_crosswalk(example())
  })
}

test "an export warns if junction.json can't be read" with scenarios {
  is_loop = each(false, true)
  on_machine(() => {
    running = start()
    if is_loop {
      main_host().edit_disk(disk => disk.folders["corner"] = true)
      make_link("junction.json", saved_file)
    } else {
      write_file(saved_file, "")
      main_host().edit_disk(disk => disk.denied = [saved_file])
    }

    notice = notice_of_export(running)
    expect notice.contains("junction.json can't be read. The files show your junction, and not")
    expect exported_files() == exports_of(Junction {}).map(text => some(text))
  })
}

test "a set length is exported, and opens again as it was left" with scenarios {
  on_machine(() => {
    write_file(saved_file, project.encode(first_junction()))
    first = start()
    press(first, "4e60\ro", "Wrote ")
    expect read_file("corner/cycle.csv") is some(greens)
      and greens.ends_with(
        "movement,start,end,seconds,cycle\r\nC1,0,42,42,60\r\nP1,45,55,10,60\r\n"
      )
    press(first, "u", "The cycle is 28 s.")
    press(first, "r", "The cycle is 60 s.")
    expect quit(first) == 0
    press(start(), "4", "The cycle is 60 s.")
  })
}

test "a set length that's too short is mentioned the next day, on opening and at o" with scenarios {
  too_short = "The set length of 30 s is 10 s too short."
  on_machine(() => {
    write_file(saved_file, project.encode(example()))
    first = start()
    press(first, "4e30\r", too_short)
    expect quit(first) == 0

    running = start()
    expect screen(running).contains(too_short)
    notice = notice_of_export(running)
    expect notice.contains(too_short) and notice.contains("Wrote ")
    expect read_file("corner/cycle.csv") == review.cycle_csv(Plan.of(example()))

    write_file(saved_file, with_slower_crosswalk(Junction { ..example(), set_length: 30 }))
    press(running, "o", changed_warning)
    expect screen(running).contains(too_short)
  })
}

test "opening and each export mention just a length that's too short, and hide no other warning" (
  set_length: NearLength,
  has_stages: Bool,
  is_changed: Bool,
  has_long_names: Bool,
  last_screen: app.Screen,
) with scenarios {
  // C2 can't stay with C1, which opening warns of too.
  var drawn = Junction { ..example(), set_length }
  drawn.stages[0].members.push("C2")
  if not has_stages { drawn.stages.clear() }
  if has_long_names {
    for name in ["C3", "C4", "P1", "P2"] { drawn.rename(name, name + "w".repeat(200)) }
  }

  is_short = has_stages and 0 < set_length < 40
  warning = "The set length of {set_length} s is {40 - set_length} s too short."
  on_machine(() => {
    write_file(saved_file, project.encode(drawn))
    running = start()
    opening = screen_words(running)
    expect opening.contains(warning) == is_short and opening.contains("too short") == is_short
    expect opening.contains("C2 is out of stage 1: it conflicts with C1, and neither") == has_stages

    if is_changed { write_file(saved_file, "") }
    running.type_text("{last_screen.key}")
    for _ in 0..2 {
      notice = notice_of_export(running)
      expect notice.contains("{warning} Wrote ") == is_short
      expect notice.contains("too short") == is_short and notice.contains("in corner.")
      expect notice.contains(changed_warning) == is_changed
    }
  })
}
