import ./helpers {
  at, distant_two_roads, example, example_with_five_stages, example_with_short_stage,
  first_junction, staged_two_roads, stages_of, two_roads,
}
import ./junction { Junction, Movement }

test "the spreadsheet has a row for each green that ends" {
  expect pauses_csv(Plan.of(two_roads()))
    == "\u{feff}ending / starting,C1,C2,P1\r\nC1,,5,6\r\nC2,4,,\r\nP1,7,,\r\n"
}

test "the page has the drawing, the pauses with their working, the stages and the speeds" {
  var drawn = Junction { ..two_roads(), stages: stages_of([["C1", "P1"], []]) }
  drawn.toggle_yield("C1", "P1")
  text = page(Plan.of(drawn)).text().replace("</td><td>", "|").replace("</th><td>", "|")
  expect text.contains("<svg ") and text.contains("C1||5|y6<") and text.contains("P1|7||<")
  expect text.contains("P1|C1|10.500|8.75|30.000|2.70|6.05|7<")
  expect text.contains("1|C1, P1|C1 yields to P1<") and text.contains("In no stage: C2<")
  expect text.contains("C2|car path|S2|30.00|3.00|10.00|11.10|3.00|6.00<")
}

// The rows of the first table after these words, with a bar between cells.
fn table_after(words: Str, drawn: Junction) -> List<Text> {
  text = page(Plan.of(drawn)).text()
  rest = text.cut_text(words).1?.cut_text("<table>\n").1 else panic("the page has that table")
  rest.cut_text("</table>").0.lines().map(line => {
    cells = line.replace("<th>", "<td>").split_text("<td>").map(cell => Text(cell.cut('<').0))
    cells[1..].join("|")
  })
}

test "the page has the pause from each stage to each other" {
  expect table_after("from one stage to the next", staged_two_roads())
    == ["From / to|1|2|3|4", "1||6|0|0", "2|7||4|0", "3|0|5||0", "4|0|0|0|"]
}

test "the page lists each stage, with just the marks that it relies on" {
  expect table_after("<h2>Stages", staged_two_roads())
    == ["Stage|Green|Yielding", "1|C1|", "2|C2, P1|", "3|C1, P1|C1 yields to P1", "4||"]
  expect not page(Plan.of(staged_two_roads())).text().contains("In no stage")
}

test "the page has each pause under its own headings, and the working for every one" {
  expect table_after("<h2>Pauses", staged_two_roads())
    == ["Ending / starting|C1|C2|P1", "C1||5|y6", "C2|4||", "P1|7||"]
  expect table_after("<h2>The worst", staged_two_roads()) == [
    "Ending|Starting|Distance to clear (m)|Time to clear (s)|Distance to arrive (m)|Time to arrive (s)|Needed (s)|Pause (s)",
    "C1|C2|21.500|5.75|8.500|0.77|4.99|5",
    "C1|P1|34.000|7.00|1.500|1.00|6.00|6",
    "C2|C1|11.500|4.75|18.500|1.67|3.09|4",
    "P1|C1|10.500|8.75|30.000|2.70|6.05|7",
  ]
}

test "the page follows a stop line that has moved, and a stage that lost a movement" {
  var drawn = Junction { ..two_roads(), stages: stages_of([["C1", "C2"], ["C2"]]) }
  drawn.stop_lines[0].ends = [at(-31, -2), at(-31, 2)]
  expect table_after("<h2>Stages", drawn)[1..] == ["1|C1|", "2|C2|"]
  expect table_after("from one stage to the next", drawn)[1..] == ["1||7", "2|3|"]
  expect table_after("<h2>Movements", drawn)[..2] == [
    "Name|Kind|Stop line|Path (m)|Width (m)|Clearing speed (m/s)|Arriving speed (m/s)|Overrun (s)|Length of a user (m)",
    "C1|car path|S1|51.00|3.00|10.00|11.10|3.00|6.00",
  ]
}

test "the page lists every movement with its own figures" {
  var drawn = two_roads()
  drawn.movements[1] = Movement.new("B1", :bicycle, "S2", drawn.movements[1].points)
  expect table_after("<h2>Movements", drawn)[1..] == [
    "C1|car path|S1|40.00|3.00|10.00|11.10|3.00|6.00",
    "B1|bicycle path|S2|30.00|1.50|4.00|5.00|1.00|2.00",
    "P1|crosswalk||12.00|4.00|1.20|1.50|0.00|0.00",
  ]
}

test "a conflict that needs no pause is still listed, with a 0" {
  // C1 to C2: 3 + (1001.5 + 6) / 10 - 8.5 / 11.1 = 102.98
  // C1 to P1: 3 + (1014 + 6) / 10 - 1.5 / 1.5 = 104
  drawn = distant_two_roads()
  expect pauses_csv(Plan.of(drawn)).lines()[1..] == ["C1,,103,104", "C2,0,,", "P1,0,,"]
  expect table_after("<h2>Pauses", drawn)[1..] == ["C1||103|104", "C2|0||", "P1|0||"]
  expect table_after("<h2>The worst", drawn).has("C2|C1|11.500|4.75|998.500|89.95|-85.20|0")
  expect page(Plan.of(drawn)).text().contains("<title>C2 to C1: 0 s</title>")
}

test "the page has the cycle's length, and each stage's start and time" {
  drawn = example_with_short_stage()
  expect table_after("The cycle is 34 s.", drawn)
    == ["Stage|Start (s)|Time (s)", "1|0|10", "2|10|2", "3|21|10"]
  expect page(Plan.of(two_roads())).text().contains("There's no cycle")
}

test "the page gives the set length, the spare seconds and how long each stage lasts" {
  drawn = Junction { ..example(), set_length: 60 }
  expect table_after("The set length is 60 s, and stage 1 got 20 s spare.", drawn)
    == ["Stage|Start (s)|Time (s)|Lasts (s)", "1|0|10|30", "2|39|10|10"]
  expect table_after("Each green's start", drawn)[..2]
    == ["Movement|From 0 to 60 s|Green", "C1||58 to 30"]
  expect page(Plan.of(Junction { set_length: 60 }))
    .text()
    .contains("<p>The set length is 60 s.</p>")
  expect not page(Plan.of(example())).text().contains("set length")
}

test "the page warns of a set length that's too short, and the spreadsheet has the real cycle" {
  shown = Plan.of(Junction { ..example(), set_length: 35 })
  text = page(shown).text()
  expect text.contains("The cycle is 40 s.")
  expect text.contains("<p class='warning'>The set length of 35 s is 5 s too short")
  expect cycle_csv(shown) == cycle_csv(Plan.of(example()))
}

test "the page has a bar and figures for each movement's greens" {
  expect table_after("Each green's start", example_with_five_stages())[..6] == [
    "Movement|From 0 to 67 s|Green",
    "C1||0 to 10, 29 to 39",
    "C2||15 to 25",
    "C3||57 to 10",
    "C4||43 to 53",
    "C5||in no stage",
  ]

  // C3's green is cut in two by the cycle's end.
  row = page(Plan.of(example_with_five_stages()))
      .text()
      .lines()
      .first_where(line => line.contains("57 to 10"))
      .map(line => Text(line))
    else panic("it's in the table")
  expect row.split_text("<rect ").map(part => Text(part.cut_text(" height").0))[1..]
    == ["x='0.000%' width='14.925%'", "x='85.075%' width='14.925%'"]
}

test "the cycle's spreadsheet has a row for each green, by movement and then by start" {
  expect cycle_csv(Plan.of(example_with_five_stages())).lines() == [
    "movement,start,end,seconds,cycle",
    "C1,0,10,10,67",
    "C1,29,39,10,67",
    "C2,15,25,10,67",
    "C3,57,10,20,67",
    "C4,43,53,10,67",
  ]

  expect cycle_csv(Plan.of(example())).lines()[1..3] == ["C1,38,10,12,40", "C2,17,29,12,40"]
}

test "the cycle's spreadsheet has no row for a movement in no stage, and none with no stages" {
  drawn = Junction { ..first_junction(), stages: stages_of([["C1"]]) }
  expect cycle_csv(Plan.of(drawn)).lines()[1..] == ["C1,0,10,10,10"]
  expect cycle_csv(Plan.of(two_roads())) == "\u{feff}movement,start,end,seconds,cycle\r\n"
}

test "a name can't add markup to the page, or a formula to the spreadsheet" {
  var drawn = staged_two_roads()
  drawn.rename("C1", "=<script>")
  expect not page(Plan.of(drawn)).text().contains("<script>")
  expect not pauses_csv(Plan.of(drawn)).contains("\n=")
  expect not cycle_csv(Plan.of(drawn)).contains("\n=")
}
