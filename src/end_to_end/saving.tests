import tasks
import server/scenarios { becomes_true, main_host, read_file, remove_file, write_file }
import ../helpers { first_junction, gentle_bend, two_roads }
import ../project
import ./machine {
  changed_warning, has_printed_junction, move_stop_line_back, notice_of_export, on_machine, press,
  quit, saved_file, saved_names, screen, start, start_first_junction, with_stages,
}

// What I do, or what's done to the folder behind my back.
type SaveStep = add_stage | undo | look | export | wait | delete_file | delete_folder | copy_over

fn remove_folder() {
  main_host().edit_disk(disk => {
    disk.files.retain((path, _) => not path.contains("corner"))
    disk.folders.retain((path, _) => not path.contains("corner"))
  })
}

test "a drawing is saved at q, Ctrl-C or SIGTERM, and opens again" with scenarios {
  on_machine(() => {
    first = start()
    first.type_text("wK\rq")
    expect first.wait_for_exit(2s) == 0 and saved_names() == ["P1"]

    second = start()
    second.type_text("wL\r\x03")
    expect second.wait_for_exit(2s) == 130 and saved_names() == ["P1", "P2"]

    third = start()
    press(third, "wJ\r", "Drew P3.")
    third.signal(:term)
    _ = third.wait_for_exit(6s)
    expect saved_names() == ["P1", "P2", "P3"]
  })
}

test "an edit survives a kill a second later" with scenarios {
  on_machine(() => {
    running = start()
    press(running, "wK\r", "Drew P1.")
    _ = tasks.sleep(1s)
    running.signal(:kill)
    expect saved_names() == ["P1"]
  })
}

test "the stages' times and order open again as they were left" with scenarios {
  on_machine(() => {
    write_file(saved_file, project.encode(first_junction()))
    first = start()
    press(first, "3e30\r1{move_stop_line_back}4", "34 to 44")
    press(first, "u", "33 to 43")
    expect quit(first) == 0

    second = start()
    press(second, "4", "33 to 43")
    press(second, "3>4", "15 to 45")
    expect quit(second) == 0
    press(start(), "4", "15 to 45")
  })
}

test "of two copies at work on one folder, the slower says that it can't save" with scenarios {
  on_machine(() => {
    (first, second) = (start(), start())
    first.type_text("wK\r")
    expect becomes_true(2s, () => saved_names() == ["P1"])
    press(second, "wL\reOther\r", "Not saved")
    second.type_text("q")
    expect second.wait_for_exit(2s) == 1 and second.terminal_output().contains(`"name": "Other"`)
    expect saved_names() == ["P1"]
  })
}

test "a full disk is reported until there's room again" with scenarios {
  on_machine(() => {
    running = start()
    main_host().edit_disk(disk => disk.free_bytes = 0)
    press(running, "wK\r", "Not saved")
    main_host().edit_disk(disk => disk.free_bytes = 1_000_000)
    expect becomes_true(2s, () => not screen(running).contains("Not saved"))
    expect saved_names() == ["P1"]
  })
}

test "the next edit writes a deleted junction afresh" with scenarios {
  is_folder_gone = each(false, true)
  on_machine(() => {
    running = start_first_junction()
    if is_folder_gone { remove_folder() } else { remove_file(saved_file) }
    press(running, move_stop_line_back, "Moved S1.")
    expect becomes_true(2s, () => saved_names() == ["C1", "P1"])
    expect not running.terminal_output().contains("Not saved")
    expect quit(running) == 0

    again = start()
    expect screen(again).contains("C1     4") and screen(again).contains("P1  4")
  })
}

test "quitting writes a junction afresh if its folder was deleted" with scenarios {
  on_machine(() => {
    running = start_first_junction()
    remove_folder()
    expect read_file(saved_file) is none
    expect quit(running) == 0 and not has_printed_junction(running)

    again = start()
    expect screen(again).contains("C1     3") and screen(again).contains("P1  5")
  })
}

test "quitting prints the junction if another was copied over it" with scenarios {
  on_machine(() => {
    running = start_first_junction()
    mine = read_file(saved_file) else panic("it was saved")
    write_file(saved_file, project.encode(two_roads()))
    expect quit(running) == 1 and running.terminal_output().replace("\r", "").contains(mine)
    expect read_file(saved_file) == project.encode(two_roads())
  })
}

test "quitting prints the junction if its file can't be read, or written afresh" with scenarios {
  is_full = each(false, true)
  on_machine(() => {
    running = start_first_junction()
    if is_full { remove_file(saved_file) }
    main_host().edit_disk(disk => {
      if is_full { disk.free_bytes = 0 } else { disk.denied = [saved_file] }
    })

    expect quit(running) == 1 and has_printed_junction(running)
  })
}

test "quitting needs no room on the disk if the junction is still there" with scenarios {
  on_machine(() => {
    running = start_first_junction()
    main_host().edit_disk(disk => disk.free_bytes = 0)
    expect quit(running) == 0 and not has_printed_junction(running)
  })
}

test "with no edit, quitting leaves a deleted junction deleted" with scenarios {
  on_machine(() => {
    expect quit(start_first_junction()) == 0
    running = start()
    press(running, "23", "A stage is")
    remove_file(saved_file)
    expect quit(running) == 0 and not has_printed_junction(running)
    expect read_file(saved_file) is none
  })
}

test "putting a thing down where it was leaves nothing to undo or to save" with scenarios {
  on_machine(() => {
    expect quit(start_first_junction()) == 0
    running = start()
    press(running, "\tmhl\r", "Moved S1.")
    press(running, "u", "There's nothing to undo.")
    remove_file(saved_file)
    expect quit(running) == 0 and not has_printed_junction(running)
    expect read_file(saved_file) is none
  })
}

test "whatever becomes of the file, my work is in it or printed, and nobody else's is lost" (
  steps: List<SaveStep>,
  is_interrupted: Bool,
) with scenarios {
  theirs = project.encode(gentle_bend(-8, -1))
  on_machine(() => {
    write_file(saved_file, with_stages(0))
    running = start()
    var stages: Size = 0, is_edited = false, is_save_due = false, is_theirs = false
    for step in steps.first_items(12) {
      match step {
        :add_stage => {
          stages += 1
          press(running, "3a", "Added stage {stages}.")
          (is_edited, is_save_due) = (true, true)
        }
        :undo if stages == 0 => press(running, "3u", "There's nothing to undo.")
        :undo => {
          running.type_text("u")
          (stages, is_save_due) = (stages - 1, true)
        }
        :look => press(running, "12", "Seconds from the end")
        :export => {
          notice = notice_of_export(running)
          expect notice.contains("Wrote ") and notice.contains(changed_warning) == is_theirs
          expect not notice.contains("can't be read")
        }
        :wait => {
          _ = tasks.sleep(1s)
          if is_save_due {
            expect screen(running).contains("Not saved") == is_theirs
            expect is_theirs or read_file(saved_file) == with_stages(stages)
            is_save_due = is_theirs
          }
        }
        :delete_file | :delete_folder => {
          if step is :delete_file { remove_file(saved_file) } else { remove_folder() }

          // A save that was due may have been made just before this.
          (is_theirs, is_save_due) = (false, is_theirs and is_save_due)
        }
        :copy_over => {
          write_file(saved_file, theirs)
          (is_theirs, is_save_due) = (true, is_theirs and is_save_due)
        }
      }
    }

    before = read_file(saved_file)
    running.type_text(if is_interrupted { "\x03" } else { "q" })
    is_unsaved = is_edited and is_theirs
    expect running.wait_for_exit(2s)
      == if is_unsaved { 1 } else if is_interrupted { 130 } else { 0 }
    expect has_printed_junction(running) == is_unsaved
    if is_unsaved {
      expect running.terminal_output().replace("\r", "").contains(with_stages(stages))
    }

    expect read_file(saved_file)
      == if is_edited and not is_theirs { with_stages(stages) } else { before }
  })
}
