// The cutoffs behind a table's stars and confidence limits.
import big { Integer }
import unicode
import ./critical { Freedom, Level }
import ./figure { Figure }
import ./fraction { Fraction, Rational }
import ./marks
import ./range { Range }

pub type Basis = level | critical_value

// A critical value, which is somewhere from `low` to `high`. It was given as the number `stated`.
pub data Cutoff { text: Text, basis: Basis, stated: Fraction, low: Fraction, high: Fraction }

// A mark such as **, and the cutoff that earns it.
pub data Grade { mark: Text, cutoff: Cutoff }

pub data BadCutoff { message: Text, missing: Missing? = none }

// Where a cutoff that wasn't given can be.
pub table Missing | option: Str    | column: Str    | examples: Str {
  stars           | "--stars"      | "star_cutoffs" | `"* p<0.1, ** p<0.05" or none`
  confidence      | "--confidence" | "confidence"   | "95%, 1.96se or none"
  freedom         | "--df"         | "df"           | "normal, 120 or 30+"
}

// Returns the message, with how to give a cutoff that's missing. A grid has no columns for them.
pub fn BadCutoff.with_advice(self, has_columns: Bool) -> Text {
  missing = @missing else return @message
  column = if has_columns { " or a {missing.column} column" } else { "" }
  "{@message}: give {missing.option}{column}, such as {missing.examples}"
}

// The cutoffs as an editor writes them, in options or in cells. Empty text means not given.
pub data Settings { stars: Text = "", confidence: Text = "", freedom: Text = "" }

// A cutoff is none if it wasn't given, or was given as "none".
pub data Cutoffs { legend: Frozen<List<Grade>>?, confidence: Cutoff? }

pub fn Settings.parse(self) -> Cutoffs {
  freedom = @given_freedom()
  if freedom is none and not @freedom.is_empty() {
    fail BadCutoff {
      message: "can't read the degrees of freedom \"{@freedom}\": write them like normal, 120, 12..13 or 30+",
    }
  }

  Cutoffs {
    legend: if is_unused(@stars) { none } else { Frozen.of(parse_legend(@stars, freedom)) },
    confidence: if is_unused(@confidence) { none } else { parse_confidence(@confidence, freedom) },
  }
}

// Returns none if they weren't given, or can't be read.
pub fn Settings.given_freedom(self) -> Freedom? { Freedom.parse(squeezed(@freedom)) }

fn is_unused(setting: Str) -> Bool { setting.is_empty() or squeezed(setting) == "none" }

// Whether the two are one unrounded number, as p<0.05 and 95% are in the same entry. A critical
// value has to be printed to the same precision, since t>2 may be 1.96 where 2.000se can't be.
fn Cutoff.is_same_as(self, other: Cutoff) -> Bool {
  @states_same_as(other) and (@basis == :level or @low.compare(other.low) == 0)
}

// Whether this critical value can't be below the other, however roughly the two are known. A
// smaller level has a larger one, whatever the degrees of freedom.
pub fn Cutoff.is_at_least(self, other: Cutoff) -> Bool {
  // The verdict's claims take this function's word, so these mustn't use its helpers.
  // A level's critical value may be on either side of one that's given as a number.
  claim if @basis != other.basis { not result }
  claim if @basis == :level and other.basis == :level {
    result == (@stated.excess(other.stated) <= 0)
  }

  // Two critical values are left to their ranges, unless they're one figure.
  claim if @basis == :critical_value and other.basis == :critical_value {
    result == (@stated.excess(other.stated) == 0 and @low.excess(other.low) == 0)
  }

  @is_same_as(other)
    or (@basis == :level and other.basis == :level and @stated.compare(other.stated) < 0)
}

fn Cutoff.states_same_as(self, other: Cutoff) -> Bool {
  @basis == other.basis and @stated.compare(other.stated) == 0
}

// Reads the cutoff for confidence limits: "95%", or a multiple of the standard error, "1.96se".
fn parse_confidence(text: Str, freedom: Freedom?) -> Cutoff {
  key = squeezed(text)
  if key.strip_suffix("%") is some(number) and parse_percent(number) is some(coverage) {
    return from_percentage(text, coverage.negated().plus(1), freedom)
  }

  if key.strip_suffix("se") is some(number) and Figure.parse(number) is some(figure) {
    return from_critical_value(text, figure)
  }

  fail BadCutoff {
    message: "can't read the confidence cutoff \"{text}\": write it like 95% or 1.96se",
  }
}

// Reads a table's note, such as "*** p<0.01, ** p<0.05", and returns its grades, the weakest first.
fn parse_legend(text: Str, freedom: Freedom?) -> List<Grade> {
  var grades = List<Grade>()
  for piece in text.split_in(ascii_set(",;")) {
    grade = parse_grade(unicode.trim(piece), freedom)
    if grades.any(other => other.mark == grade.mark or other.cutoff.states_same_as(grade.cutoff)) {
      fail BadCutoff { message: "the star cutoffs \"{text}\" repeat a mark or a cutoff" }
    }

    if grades.any(other => other.cutoff.basis != grade.cutoff.basis) {
      fail BadCutoff { message: "the star cutoffs \"{text}\" mix levels with critical values" }
    }

    grades.push(grade)
  }

  grades.sort_with((a, b) => {
    order = a.cutoff.stated.compare(b.cutoff.stated)
    if a.cutoff.basis == :level { order > 0 } else { order < 0 }
  })

  grades
}

fn parse_grade(text: Str, freedom: Freedom?) -> Grade {
  if marks.split_leading(text) is (:printed(mark), rule)
      and parse_rule(rule, freedom) is some(cutoff) {
    return Grade { mark, cutoff }
  }

  fail BadCutoff {
    message: "can't read the star cutoff \"{text}\": write it like ** p<0.05, ** 5% or ** t>1.96",
  }
}

fn parse_rule(text: Str, freedom: Freedom?) -> Cutoff? {
  key = squeezed(text).replace("≤", "<").replace("<=", "<").replace("≥", ">").replace(">=", ">")
  if key.strip_suffix("%") is some(number) {
    return from_percentage(text, try parse_percent(number), freedom)
  }

  if key.strip_prefix("p<") is some(number) {
    return from_level(text, (try Figure.parse(number)).value(), freedom)
  }

  ("t" | "|t|" | "z" | "|z|", some(number)) = key.cut('>') else return none
  from_critical_value(text, try Figure.parse(number))
}

// Drops spaces, except between digits, so that "30 40" is refused and isn't taken for 3040.
fn squeezed(text: Str) -> Text {
  var key = ""
  for word in text.split(' ') {
    if key.bytes.last() is some('0'..='9') and word.bytes.first() is some('0'..='9') {
      key.push(' ')
    }

    key.add(word.lower_ascii())
  }

  key
}

fn parse_percent(number: Str) -> Fraction? {
  figure = try Figure.parse(number)
  Fraction.decimal(figure.units, figure.exponent - 2)
}

// Papers call one cutoff both 5% and 95%, so a level of over a half was meant the other way round.
fn from_percentage(text: Str, level: Fraction, freedom: Freedom?) -> Cutoff {
  cutoff = from_level(text, level, freedom)
  if level.compare(Fraction.decimal(Integer.from_int(5), -1)) > 0 {
    fail BadCutoff {
      message: "\"{text}\" looks the wrong way round: write p<0.05 as 5% for stars, and as 95% for limits",
    }
  }

  cutoff
}

// A level is chosen and not measured, so it's exact.
fn from_level(text: Str, level: Fraction, freedom: Freedom?) -> Cutoff {
  size = level.numerator.divide_to_float(level.denominator) else fail level_out_of_range(text)
  checked = Level.of(size) else fail level_out_of_range(text)
  known = freedom
    else fail BadCutoff { message: "\"{text}\" needs the degrees of freedom", missing: :freedom }

  (low, high) = critical.bracket(checked, known)
  Cutoff { text, basis: :level, stated: level, low, high }
}

fn level_out_of_range(text: Str) -> BadCutoff {
  BadCutoff {
    message: "the significance level of \"{text}\" has to be at least 1e-12 and less than 1",
  }
}

// A critical value is rounded like any other printed figure.
fn from_critical_value(text: Str, figure: Figure) -> Cutoff {
  claim if succeeds {
    every x: Rational {
      Range.between(result.low, result.high).has(x) == figure.can_come_from(x)
    }
  }

  if figure.units.sign() <= 0 {
    fail BadCutoff { message: "the cutoff \"{text}\" has to be positive" }
  }

  Cutoff {
    text,
    basis: :critical_value,
    stated: figure.value(),
    low: figure.least(),
    high: figure.greatest(),
  }
}
