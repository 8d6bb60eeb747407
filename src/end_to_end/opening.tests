import server/scenarios { read_file, run_command, write_file }
import ../helpers { at, first_junction, gentle_bend, stages_of, two_roads }
import ../junction { Junction, Yield }
import ../project
import ./machine { on_machine, press, quit, saved_file, screen_words, start, with_stages }

fn without_set_length(saved: Str) -> Text {
  older = saved.replace(",\n  \"set_length\": 0", "")
  expect not older.contains("set_length")
  older
}

test "it says so if there's no terminal" with scenarios {
  on_machine(() => {
    ended = run_command("corner")
    expect ended.exit_code == 1 and ended.stderr.contains("can't use the terminal")
  })
}

test "a file that isn't a valid junction is left alone" with scenarios {
  (good, mark) = (project.encode(two_roads()), Yield { movement: "C1", to: "P1" })
  (text, reason) = each(
    ("shopping list", "isn't valid"),
    (good.replace("11.10", "0"), "arriving_speed"),
    (good.replace(`"C2"`, `"C1"`), "The name C1 is used twice."),
    (good.replace(`"yields"`, `"signals"`), "a newer one may have saved it"),
    (
      project.encode(Junction { ..two_roads(), stages: stages_of([["C1", "C1"]]) }),
      "C1 is in stage 1 twice.",
    ),
    (
      project.encode(Junction { ..two_roads(), yields: [mark, mark] }),
      "C1 is marked twice to yield to P1.",
    ),
  )

  on_machine(() => {
    write_file(saved_file, text)
    ended = run_command("corner")
    expect ended.exit_code == 1 and ended.stderr.contains(reason) and read_file(saved_file) == text
  })
}

test "a stage's time in a file has to be whole seconds from 1 to 300" with scenarios {
  text = with_stages(1).replace(`"seconds": 10`, `"seconds": ` + each("0", "301", "2.5", "null"))
  on_machine(() => {
    write_file(saved_file, text)
    ended = run_command("corner")
    expect ended.exit_code == 1 and ended.stderr.contains("seconds")
    expect read_file(saved_file) == text
  })
}

test "a set length in a file has to be whole seconds from 0 to 600" with scenarios {
  text = project.encode(Junction { ..first_junction(), set_length: 60 })
    .replace(`"set_length": 60`, `"set_length": ` + each("601", "-1", "60.5", "null", `"60"`))
  on_machine(() => {
    write_file(saved_file, text)
    ended = run_command("corner")
    expect ended.exit_code == 1 and ended.stderr.contains("set_length")
    expect read_file(saved_file) == text
  })
}

test "a stage that was edited by hand is held to the rule" with scenarios {
  on_machine(() => {
    write_file(saved_file, project.encode(Junction {
      ..two_roads(),
      stages: stages_of([["C1", "C2"]]),
    }))

    press(start(), "", "C2 is out of stage 1")
  })
}

test "a junction from before bends were exact opens, and says what had to change" with scenarios {
  var drawn = Junction { ..gentle_bend(-8, -1), stages: stages_of([["C1", "P1"]]) }
  drawn.stop_lines[0].ends = [at(-20, -1.3), at(-20, -0.3)]
  on_machine(() => {
    write_file(saved_file, project.encode(drawn))
    running = start()
    press(running, "", "S1 was lengthened to reach a bent path, so check it. P1 is out of stage 1")
    running.type_text("q")
    expect running.wait_for_exit(2s) == 0 and read_file(saved_file) == project.encode(drawn)
  })
}

test "opening warns of a lengthened line, then a removal, then the set length" with scenarios {
  var drawn = Junction { ..gentle_bend(-8, -1), stages: stages_of([["C1", "P1"]]), set_length: 7 }
  drawn.stop_lines[0].ends = [at(-20, -1.3), at(-20, -0.3)]
  warnings = [
    "S1 was lengthened to reach a bent path, so check it.",
    "P1 is out of stage 1: it conflicts with C1, and neither yields.",
    "The set length of 7 s is 3 s too short.",
  ]

  on_machine(() => {
    write_file(saved_file, project.encode(drawn))
    expect screen_words(start()).contains(warnings.join(" "))
  })
}

test "a junction from before lengths could be set has none, and is saved at an edit"
    with scenarios {
  older = without_set_length(with_stages(2))
  on_machine(() => {
    write_file(saved_file, older)
    expect quit(start()) == 0 and read_file(saved_file) == older

    running = start()
    press(running, "3a", "Added stage 3.")
    expect quit(running) == 0 and read_file(saved_file) == with_stages(3)
  })
}

test "a junction from before stages had times gives each 10 s, and is saved at an edit"
    with scenarios {
  older = without_set_length(with_stages(0))
    .replace(`"stet_version": 2,`, "")
    .replace(`"stages": []`, `"stages": [[], []]`)
  on_machine(() => {
    write_file(saved_file, older)
    expect quit(start()) == 0 and read_file(saved_file) == older

    running = start()
    press(running, "3a", "Added stage 3.")
    expect quit(running) == 0 and read_file(saved_file) == with_stages(3)
    expect with_stages(3).count(`"seconds": 10`) == 3
  })
}
