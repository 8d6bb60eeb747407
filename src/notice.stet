// What the screen says about opening a junction, an edit or an export.
import ./junction { Name, Yield }
import ./plan { Plan, Shortfall }
import ./project { ExportFile, FileProblem, Link }
import ./stages { Removal }

pub type Notice =
  | nothing
  | news(Text)
  | warning(Text)
  // An export may replace these files for as long as this is on the screen.
  | asks_to_replace(List<ExportFile>)

// One of the things that a notice says.
type Remark =
  | lengthened(stop_line: Name)
  | removed(Removal)
  | edited(news: Text)
  | file_problem(FileProblem)
  | too_short(Shortfall)
  | applies_again(Yield)
  | exported(folder: Text)

// The order of a notice's remarks. A crowded screen cuts off its end, so a long list of marks or a
// long path comes last, where it can't hide a warning.
table rank(remark: Remark) -> Int {
  :lengthened(_)    => 1
  :removed(_)       => 2
  :edited(_)        => 3
  :file_problem(_)  => 4
  :too_short(_)     => 5
  :applies_again(_) => 6
  :exported(_)      => 7
}

fn Remark.is_news(self) -> Bool { self is :edited(_) | :exported(_) }

fn Remark.message(self) -> Text {
  match self {
    :lengthened(line) => "{line} was lengthened to reach a bent path, so check it."
    :removed(removal) => "{removal.name} is out of stage {removal.stage + 1}: it conflicts with {removal.rival}, and neither yields."
    :edited(news) => news
    :file_problem(problem) => {
      what = match problem {
        :changed => "has changed"
        :unreadable => "can't be read"
      }

      "junction.json {what}. The files show your junction, and not that one."
    }
    :too_short(shortfall) => shortfall.message()
    :applies_again(mark) =>
      "The earlier mark for {mark.movement} to yield to {mark.to} applies again."
    :exported(folder) => "Wrote {listed(ExportFile.all)} in {folder}."
  }
}

fn combine(take remarks: List<Remark>, separator: Str = " ") -> Notice {
  if remarks.is_empty() { return :nothing }

  remarks.sort_by(rank)
  text = remarks.map(remark => remark.message()).join(separator)
  if remarks.all(remark => remark.is_news()) { :news(text) } else { :warning(text) }
}

// `lengthened` names the stop lines that had to be changed to open the junction.
pub fn Notice.of_opening(opened: Plan, lengthened: [Name]) -> Notice {
  var remarks = lengthened.map(line => Remark.lengthened(line))
  for removal in opened.removals { remarks.push(:removed(removal)) }
  if opened.shortfall() is some(shortfall) { remarks.push(:too_short(shortfall)) }
  combine(remarks)
}

// An edit that's still under way has no news. One that took a movement out of a stage says that in
// place of its news.
pub fn Notice.of_edit(before: Plan, next: Plan, news: Str? = none) -> Notice {
  var remarks = next.removals.map(removal => Remark.removed(removal))
  if next.removals.is_empty() and news is some(text) { remarks.push(:edited(text)) }
  if next.shortfall() is some(shortfall) and shortfall != before.shortfall() {
    remarks.push(:too_short(shortfall))
  }

  for mark in next.marks_revived_since(before) { remarks.push(:applies_again(mark)) }
  combine(remarks)
}

pub fn Notice.of_written_export(folder: Path, shown: Plan, problem: FileProblem?) -> Notice {
  var remarks: List<Remark> = [:exported(folder.display())]
  if problem is some(found) { remarks.push(:file_problem(found)) }
  if shown.shortfall() is some(shortfall) { remarks.push(:too_short(shortfall)) }
  combine(remarks, "\n")
}

pub fn Notice.of_linked_export(links: [Link]) -> Notice {
  reasons: List<Text> = links.map(link => match link {
    :symbolic(file) => "{file.file_name} is a symbolic link."
    :from_junction(file) => "junction.json links to {file.file_name}."
  })

  :warning("Not exported, since that could change another file.\n{reasons.join("\n")}")
}

pub fn Notice.of_failed_export(reason: Str) -> Notice {
  :warning("The export failed, so its files may be out of date: {reason}")
}

// The words of `:asks_to_replace`.
pub fn question(files: [ExportFile]) -> Text {
  "Not exported. Press o again to replace {listed(files)}."
}

// Such as "review.html, pauses.csv and drawing.svg".
fn listed(files: [ExportFile]) -> Text {
  var text = ""
  for i, file in files {
    if i > 0 {
      text.add(if i == files.size - 1 { " and " } else { ", " })
    }

    text.add(file.file_name)
  }

  text
}

expect listed([:pauses]) == "pauses.csv"
expect listed([:page, :drawing]) == "review.html and drawing.svg"
