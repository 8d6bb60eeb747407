import tasks
import server/scenarios { becomes_true, main_host, read_file, remove_file, run_command, write_file }
import ./helpers { at, first_junction, gentle_bend, stages_of, two_roads }
import ./junction { Yield }
import ./end_to_end/machine {
  changed_warning, has_printed_junction, move_stop_line_back, notice_of_export, on_machine, press,
  quit, saved_file, saved_names, screen, start, start_first_junction, with_stages,
}

test "a drawing is saved at q, Ctrl-C or SIGTERM, and opens again" with scenarios {
  on_machine(() => {
    first = start()
    first.type_text("wK\rq")
    expect first.wait_for_exit(2s) == 0 and saved_names() == ["P1"]

    second = start()
    second.type_text("wL\r\x03")
    expect second.wait_for_exit(2s) == 130 and saved_names() == ["P1", "P2"]

    third = start()
    press(third, "wJ\r", "Drew P3.")
    third.signal(:term)
    _ = third.wait_for_exit(6s)
    expect saved_names() == ["P1", "P2", "P3"]
  })
}

test "an edit survives a kill a second later" with scenarios {
  on_machine(() => {
    running = start()
    press(running, "wK\r", "Drew P1.")
    _ = tasks.sleep(1s)
    running.signal(:kill)
    expect saved_names() == ["P1"]
  })
}

test "of two copies at work on one folder, the slower says that it can't save" with scenarios {
  on_machine(() => {
    (first, second) = (start(), start())
    first.type_text("wK\r")
    expect becomes_true(2s, () => saved_names() == ["P1"])
    press(second, "wL\reOther\r", "Not saved")
    second.type_text("q")
    expect second.wait_for_exit(2s) == 1 and second.terminal_output().contains(`"name": "Other"`)
    expect saved_names() == ["P1"]
  })
}

test "a full disk is reported until there's room again" with scenarios {
  on_machine(() => {
    running = start()
    main_host().edit_disk(disk => disk.free_bytes = 0)
    press(running, "wK\r", "Not saved")
    main_host().edit_disk(disk => disk.free_bytes = 1_000_000)
    expect becomes_true(2s, () => not screen(running).contains("Not saved"))
    expect saved_names() == ["P1"]
  })
}

fn remove_folder() {
  main_host().edit_disk(disk => {
    disk.files.retain((path, _) => not path.contains("corner"))
    disk.folders.retain((path, _) => not path.contains("corner"))
  })
}

test "quitting writes a junction afresh if its folder was deleted" with scenarios {
  on_machine(() => {
    running = start_first_junction()
    remove_folder()
    expect read_file(saved_file) is none
    expect quit(running) == 0 and not has_printed_junction(running)

    again = start()
    expect screen(again).contains("C1     3") and screen(again).contains("P1  5")
  })
}

test "the next edit writes a deleted junction afresh" with scenarios {
  is_folder_gone = each(false, true)
  on_machine(() => {
    running = start_first_junction()
    if is_folder_gone { remove_folder() } else { remove_file(saved_file) }
    press(running, move_stop_line_back, "Moved S1.")
    expect becomes_true(2s, () => saved_names() == ["C1", "P1"])
    expect not running.terminal_output().contains("Not saved")
    expect quit(running) == 0

    again = start()
    expect screen(again).contains("C1     4") and screen(again).contains("P1  4")
  })
}

test "quitting prints the junction if another was copied over it" with scenarios {
  on_machine(() => {
    running = start_first_junction()
    mine = read_file(saved_file) else panic("it was saved")
    write_file(saved_file, project.encode(two_roads()))
    expect quit(running) == 1 and running.terminal_output().replace("\r", "").contains(mine)
    expect read_file(saved_file) == project.encode(two_roads())
  })
}

test "quitting prints the junction if its file can't be read, or written afresh" with scenarios {
  is_full = each(false, true)
  on_machine(() => {
    running = start_first_junction()
    if is_full { remove_file(saved_file) }
    main_host().edit_disk(disk => {
      if is_full { disk.free_bytes = 0 } else { disk.denied = [saved_file] }
    })

    expect quit(running) == 1 and has_printed_junction(running)
  })
}

test "quitting needs no room on the disk if the junction is still there" with scenarios {
  on_machine(() => {
    running = start_first_junction()
    main_host().edit_disk(disk => disk.free_bytes = 0)
    expect quit(running) == 0 and not has_printed_junction(running)
  })
}

test "with no edit, quitting leaves a deleted junction deleted" with scenarios {
  on_machine(() => {
    expect quit(start_first_junction()) == 0
    running = start()
    press(running, "23", "A stage is")
    remove_file(saved_file)
    expect quit(running) == 0 and not has_printed_junction(running)
    expect read_file(saved_file) is none
  })
}

// What I do, or what's done to the folder behind my back.
type SaveStep = add_stage | undo | look | export | wait | delete_file | delete_folder | copy_over

test "whatever becomes of the file, my work is in it or printed, and nobody else's is lost" (
  steps: List<SaveStep>,
  is_interrupted: Bool,
) with scenarios {
  theirs = project.encode(gentle_bend(-8, -1))
  on_machine(() => {
    write_file(saved_file, with_stages(0))
    running = start()
    var stages: Size = 0, is_edited = false, is_save_due = false, is_theirs = false
    for step in steps.first_items(12) {
      match step {
        :add_stage => {
          stages += 1
          press(running, "3a", "Added stage {stages}.")
          (is_edited, is_save_due) = (true, true)
        }
        :undo if stages == 0 => press(running, "3u", "There's nothing to undo.")
        :undo => {
          running.type_text("u")
          (stages, is_save_due) = (stages - 1, true)
        }
        :look => press(running, "12", "Seconds from the end")
        :export => {
          notice = notice_of_export(running)
          expect notice.contains("Wrote ") and notice.contains(changed_warning) == is_theirs
          expect not notice.contains("can't be read")
        }
        :wait => {
          _ = tasks.sleep(1s)
          if is_save_due {
            expect screen(running).contains("Not saved") == is_theirs
            expect is_theirs or read_file(saved_file) == with_stages(stages)
            is_save_due = is_theirs
          }
        }
        :delete_file | :delete_folder => {
          if step is :delete_file { remove_file(saved_file) } else { remove_folder() }

          // A save that was due may have been made just before this.
          (is_theirs, is_save_due) = (false, is_theirs and is_save_due)
        }
        :copy_over => {
          write_file(saved_file, theirs)
          (is_theirs, is_save_due) = (true, is_theirs and is_save_due)
        }
      }
    }

    before = read_file(saved_file)
    running.type_text(if is_interrupted { "\x03" } else { "q" })
    is_unsaved = is_edited and is_theirs
    expect running.wait_for_exit(2s)
      == if is_unsaved { 1 } else if is_interrupted { 130 } else { 0 }
    expect has_printed_junction(running) == is_unsaved
    if is_unsaved {
      expect running.terminal_output().replace("\r", "").contains(with_stages(stages))
    }

    expect read_file(saved_file)
      == if is_edited and not is_theirs { with_stages(stages) } else { before }
  })
}

test "a file that isn't a valid junction is left alone" with scenarios {
  (good, mark) = (project.encode(two_roads()), Yield { movement: "C1", to: "P1" })
  (text, reason) = each(
    ("shopping list", "isn't valid"),
    (good.replace("11.10", "0"), "arriving_speed"),
    (good.replace(`"C2"`, `"C1"`), "The name C1 is used twice."),
    (good.replace(`"yields"`, `"signals"`), "a newer one may have saved it"),
    (
      project.encode(Junction { ..two_roads(), stages: stages_of([["C1", "C1"]]) }),
      "C1 is in stage 1 twice.",
    ),
    (
      project.encode(Junction { ..two_roads(), yields: [mark, mark] }),
      "C1 is marked twice to yield to P1.",
    ),
  )

  on_machine(() => {
    write_file(saved_file, text)
    ended = run_command("corner")
    expect ended.exit_code == 1 and ended.stderr.contains(reason) and read_file(saved_file) == text
  })
}

test "a stage that was edited by hand is held to the rule" with scenarios {
  on_machine(() => {
    write_file(saved_file, project.encode(Junction {
      ..two_roads(),
      stages: stages_of([["C1", "C2"]]),
    }))

    press(start(), "", "C2 is out of stage 1")
  })
}

test "a junction from before bends were exact opens, and says what had to change" with scenarios {
  var drawn = Junction { ..gentle_bend(-8, -1), stages: stages_of([["C1", "P1"]]) }
  drawn.stop_lines[0].ends = [at(-20, -1.3), at(-20, -0.3)]
  on_machine(() => {
    write_file(saved_file, project.encode(drawn))
    running = start()
    press(running, "", "S1 was lengthened to reach a bent path, so check it. P1 is out of stage 1")
    running.type_text("q")
    expect running.wait_for_exit(2s) == 0 and read_file(saved_file) == project.encode(drawn)
  })
}

test "a stage's time in a file has to be whole seconds from 1 to 300" with scenarios {
  text = with_stages(1).replace(`"seconds": 10`, `"seconds": ` + each("0", "301", "2.5", "null"))
  on_machine(() => {
    write_file(saved_file, text)
    ended = run_command("corner")
    expect ended.exit_code == 1 and ended.stderr.contains("seconds")
    expect read_file(saved_file) == text
  })
}

test "a set length in a file has to be whole seconds from 0 to 600" with scenarios {
  text = project.encode(Junction { ..first_junction(), set_length: 60 })
    .replace(`"set_length": 60`, `"set_length": ` + each("601", "-1", "60.5", "null", `"60"`))
  on_machine(() => {
    write_file(saved_file, text)
    ended = run_command("corner")
    expect ended.exit_code == 1 and ended.stderr.contains("set_length")
    expect read_file(saved_file) == text
  })
}

fn without_set_length(saved: Str) -> Text {
  older = saved.replace(",\n  \"set_length\": 0", "")
  expect not older.contains("set_length")
  older
}

test "a junction from before lengths could be set has none, and is saved at an edit"
    with scenarios {
  older = without_set_length(with_stages(2))
  on_machine(() => {
    write_file(saved_file, older)
    expect quit(start()) == 0 and read_file(saved_file) == older

    running = start()
    press(running, "3a", "Added stage 3.")
    expect quit(running) == 0 and read_file(saved_file) == with_stages(3)
  })
}

test "a junction from before stages had times gives each 10 s, and is saved at an edit"
    with scenarios {
  older = without_set_length(with_stages(0))
    .replace(`"stet_version": 2,`, "")
    .replace(`"stages": []`, `"stages": [[], []]`)
  on_machine(() => {
    write_file(saved_file, older)
    expect quit(start()) == 0 and read_file(saved_file) == older

    running = start()
    press(running, "3a", "Added stage 3.")
    expect quit(running) == 0 and read_file(saved_file) == with_stages(3)
    expect with_stages(3).count(`"seconds": 10`) == 3
  })
}

test "it says so if there's no terminal" with scenarios {
  on_machine(() => {
    ended = run_command("corner")
    expect ended.exit_code == 1 and ended.stderr.contains("can't use the terminal")
  })
}

test "the stages' times and order open again as they were left" with scenarios {
  on_machine(() => {
    write_file(saved_file, project.encode(first_junction()))
    first = start()
    press(first, "3e30\r1{move_stop_line_back}4", "34 to 44")
    press(first, "u", "33 to 43")
    expect quit(first) == 0

    second = start()
    press(second, "4", "33 to 43")
    press(second, "3>4", "15 to 45")
    expect quit(second) == 0
    press(start(), "4", "15 to 45")
  })
}
