import ./helpers { crossroads }
import ./junction { Junction }

test "the spreadsheet has a row for each green that ends" {
  expect pauses_csv(Plan.of(crossroads()))
    == "\u{feff}ending / starting,C1,C2,P1\r\nC1,,5,6\r\nC2,4,,\r\nP1,7,,\r\n"
}

test "the page has the drawing, the pauses with their working, the stages and the speeds" {
  var drawn = Junction { ..crossroads(), stages: [["C1", "P1"], []] }
  drawn.toggle_yield("C1", "P1")
  text = page(Plan.of(drawn)).text().replace("</td><td>", "|").replace("</th><td>", "|")
  expect text.contains("<svg ") and text.contains("C1||5|y6<") and text.contains("P1|7||<")
  expect text.contains("P1|C1|10.500|8.75|30.000|2.70|6.05|7<")
  expect text.contains("1|C1, P1|C1 yields to P1<") and text.contains("In no stage: C2<")
  expect text.contains("C2|car path|S2|30.00|3.00|10.00|11.10|3.00|6.00<")
}

test "a name can't add markup to the page, or a formula to the spreadsheet" {
  var drawn = crossroads()
  drawn.rename("C1", "=<script>")
  expect not page(Plan.of(drawn)).text().contains("<script>")
  expect not pauses_csv(Plan.of(drawn)).contains("\n=")
}
