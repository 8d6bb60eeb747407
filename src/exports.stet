// The files of an export, and what this run has put in them.
import ./plan { Plan }
import ./review
import ./svg

pub table ExportFile | file_name: Str {
  page               | "review.html"
  pauses             | "pauses.csv"
  drawing            | "drawing.svg"
  cycle              | "cycle.csv"
}

pub fn ExportFile.contents(self, shown: Plan) -> Text {
  match self {
    :page => review.page(shown).text()
    :pauses => review.pauses_csv(shown)
    :drawing => svg.drawing(shown).xml()
    :cycle => review.cycle_csv(shown)
  }
}

// What this run last wrote to each file. It's frozen because the interface's whole state is copied
// at each key.
pub type Exported = Map<ExportFile, Frozen<Text>>

// Why writing one of the files would change another.
pub type Link = symbolic(ExportFile) | from_junction(ExportFile)

pub fn Link.message(self) -> Text {
  match self {
    :symbolic(file) => "{file.file_name} is a symbolic link."
    :from_junction(file) => "junction.json links to {file.file_name}."
  }
}

// Such as "review.html, pauses.csv and drawing.svg".
pub fn listed(files: [ExportFile]) -> Text {
  var text = ""
  for i, file in files {
    if i > 0 {
      text.add(if i == files.size - 1 { " and " } else { ", " })
    }

    text.add(file.file_name)
  }

  text
}

expect listed([:pauses]) == "pauses.csv"
expect listed([:page, :drawing]) == "review.html and drawing.svg"
