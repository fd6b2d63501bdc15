// Dates as statements print them, which may have no year, and may not say which number is the
// month.
import time

pub type DateOrder = day_first | month_first

// A date whose day and month are known. It may not exist, as with the 30th of February.
pub data DayOfYear { month: time.Month, day: time.Day, year: Int? = none }

pub type Shape = named | numeric | year_first

// In a numeric date, `day` is just the first number and `month` the second.
pub data PrintedDate {
  shape: Shape,
  day: time.Day,
  month: time.Day,
  year: Int?,
  word_count: Size = 1,
}

// After a month's name, a number may be a year, or the start of a name such as "24 HOUR GYM".
pub type LooseYears = never_read | four_digits | any_length

const weekdays: List<Text> = [
  "monday", "tuesday", "wednesday", "thursday", "friday", "saturday", "sunday",
]

// A rough year, of twelve months with 31 days each.
pub const year_length = 372

const separators = ascii_set("/-.")

// How far into such a year the day is.
pub fn DayOfYear.position(self) -> Int { 31 * (@month - 1) + @day }

// A day that the month doesn't have becomes its last. Callers point that out to the customer.
pub fn in_year(day: DayOfYear, year: Int) -> time.Date {
  possible = year.clamp(0, 9999)
  time.Date.of(possible, day.month, min(day.day, time.days_in_month(possible, day.month)))
    else panic("the day is within its month")
}

// Returns the order that the date has to be in, if only one is possible.
pub fn PrintedDate.only_order(self) -> DateOrder? {
  if @shape != :numeric { return none }
  if @day > 12 { :day_first } else if @month > 12 { :month_first } else { none }
}

pub fn PrintedDate.could_swap(self) -> Bool {
  @shape == :numeric and @only_order() is none and @day != @month
}

pub fn PrintedDate.in_order(self, order: DateOrder) -> DayOfYear {
  is_swapped = @shape == :numeric and (@only_order() else order) == :month_first
  (day, month) = if is_swapped { (@month, @day) } else { (@day, @month) }
  DayOfYear { day, month: time.Month.of(month) else panic("one number is at most 12"), year: @year }
}

// Reads the date that `words` begin with.
pub fn read_date(words: [Text], years: LooseYears = :any_length) -> PrintedDate? {
  first = try words.first()
  if is_weekday(first) {
    date = try read_bare_date(words[1..], years)
    return PrintedDate { ..date, word_count: date.word_count + 1 }
  }

  read_bare_date(words, years)
}

// Takes a month's English name, or its first three letters or more.
pub fn read_month(word: Str) -> time.Month? {
  name = bare(word)
  if name.size < 3 { return none }
  time.Month.of(1 + try time.month_names.find_where(it => it.lower_ascii().starts_with(name)))
}

pub fn read_full_year(word: Str) -> Int? {
  year = try bare(word).parse_digits(10)
  if 1970 <= year <= 2099 { year } else { none }
}

fn read_bare_date(words: [Text], years: LooseYears) -> PrintedDate? {
  if read_one_word(try words.first()) is some(date) { return date }
  [first, second, ..] = words else return none
  date = try (named(first, second) else named(second, first))
  year = loose_year(words[2..], years)
  PrintedDate { ..date, year, word_count: if year is none { 2 } else { 3 } }
}

fn loose_year(rest: [Text], years: LooseYears) -> Int? {
  word = try rest.first()
  if years == :never_read { return none }
  if read_full_year(word) is some(year) { return year }

  // In "03 Jan 04 Jan", the 04 begins a second date.
  begins_date = rest.get(1) is some(next) and read_month(next) is not none
  if years == :any_length and not begins_date { read_year(word) } else { none }
}

// Reads 03/01, 3.1.26, 2026-01-03, 03-Jan-26 or 03JAN26.
fn read_one_word(word: Str) -> PrintedDate? {
  text = word.trim_suffix(",").trim_suffix(":")

  // With one point and nothing after it, 03.01 is a sum of money.
  if text.count(".") == 1 { return none }
  match parts_of(text.trim_suffix(".")) {
    [day, month] => named(day, month) else numeric(day, month)
    [year, month, day] if year.size == 4 => PrintedDate {
      shape: :year_first,
      day: try read_day(day),
      month: try time.Month.of(try read_day(month)),
      year: try read_full_year(year),
    }
    [day, month, year] => PrintedDate {
      ..try (named(day, month) else numeric(day, month)),
      year: try read_year(year),
    }
    else => none
  }
}

// Cuts at each separator, or if there's none, round the three letters of a month.
fn parts_of(word: Str) -> List<Str> {
  parts = word.split_in(separators)
  if parts.size > 1 { return parts }
  start = word.bytes.find_where(byte => not byte.is_digit()) else return parts
  month = word.slice(start, start + 3) else return parts
  [word[..start], month, word[start + 3..]].filter(part => not part.is_empty())
}

fn named(day: Str, month: Str) -> PrintedDate? {
  PrintedDate { shape: :named, day: try read_day(day), month: try read_month(month), year: none }
}

fn numeric(first: Str, second: Str) -> PrintedDate? {
  (day, month) = (try read_day(first), try read_day(second))
  if day > 12 and month > 12 { return none }
  PrintedDate { shape: :numeric, day, month, year: none }
}

fn read_day(word: Str) -> time.Day? {
  lower = bare(word)
  digits = lower.trim_suffix("st").trim_suffix("nd").trim_suffix("rd").trim_suffix("th")
  if digits.size > 2 { return none }
  time.Day.of(try digits.parse_digits(10))
}

fn read_year(word: Str) -> Int? {
  if word.size != 2 { return read_full_year(word) }
  short = try word.parse_digits(10)
  if short < 70 { 2000 + short } else { 1900 + short }
}

fn is_weekday(word: Str) -> Bool {
  name = bare(word)
  name.size >= 3 and weekdays.any(it => it.starts_with(name))
}

fn bare(word: Str) -> Text { word.trim_end_chars(ascii_set(",.:")).lower_ascii() }
