import ./cutoffs { Settings }
import ./entry { Entry }
import ./sheet { Row }

pub const usual = Settings {
  stars: "* p<0.1, ** p<0.05, *** p<0.01",
  confidence: "95%",
  freedom: "normal",
}

// Reads lines of estimate,se,ratio,lower,upper.
pub fn rows_of(lines: Str, settings: Settings = usual) -> List<Row> {
  sheet.read("estimate,se,ratio,lower,upper\n{lines}", settings)
}

pub fn entry_of(line: Str, settings: Settings = usual) -> Entry { rows_of(line, settings)[0].entry }

type Hundredths = Int where -12 <= it <= 40

// An entry of small figures, which are as likely to clash as not.
pub data Sample { cells: [Hundredths?; 5], is_coarse: [Bool; 5], stars: StarCount, is_rough: Bool }
  where cells.any(cell => cell is not none)

pub type StarCount = Int where 0 <= it <= 3

pub fn Sample.line(self) -> Text {
  figures = List.filled_by(5, at => match @cells[at] {
    some(n) if at == 2 => "{n}e-1"
    some(n) => if @is_coarse[at] { "{n / 10}e-1" } else { "{n}e-2" }
    none => ""
  })

  "{figures.join(",")},{"*".repeat(@stars)}"
}

pub fn Sample.settings(self) -> Settings {
  if @is_rough { Settings { ..usual, freedom: "3+" } } else { usual }
}

pub fn Sample.entry(self) -> Entry {
  sheet.read("estimate,se,ratio,lower,upper,stars\n{@line()}", @settings())[0].entry
}
