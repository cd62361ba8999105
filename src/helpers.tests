import ./cutoffs { Settings }
import ./entry { Entry }
import ./sheet { Row }

pub const usual = Settings {
  stars: "* p<0.1, ** p<0.05, *** p<0.01",
  confidence: "95%",
  freedom: "normal",
}

// Reads lines of estimate,se,ratio,lower,upper.
pub fn rows_of(lines: Str, settings: Settings = usual) -> List<Row> {
  sheet.read("estimate,se,ratio,lower,upper\n{lines}", settings)
}

pub fn entry_of(line: Str, settings: Settings = usual) -> Entry { rows_of(line, settings)[0].entry }
