// Finds any hoped-for spelling or year in text that's meant for volunteers. Unlike the comparison
// of readings, this ignores accent marks and endings, since "Wisniewscy" gives away "Wiśniewska".
import unicode
import ../share/brief { Brief }
import ../share/request { Hope }
import ./declension
import ./plain_text { as_it_looks, plain, split_at_capitals, words_in }
import ./quoted_readings

// Returns the name of a field that gives the hope away, and the word in it that does.
pub fn find_in_brief(brief: Brief, hope: Hope) -> (Text, Text)? {
  Brief { cemetery, plot, directions } = brief  // A new field won't compile until it's listed here.
  if find(cemetery, hope) is some(word) { return ("cemetery", word) }
  if find(plot, hope) is some(word) { return ("plot", word) }
  if find(directions, hope) is some(word) { return ("directions", word) }
  none
}

// Returns one thing in `text` that would tell a volunteer what's hoped for. That's quoted in the
// refusal, so the order of these searches shows.
pub fn find(text: Str, hope: Hope) -> Text? {
  parts = hope.spellings().flat_map(spelling => name_parts(spelling))
  stems = parts.flat_map(part => declension.stems_of(part))
  years = hope.years().map(year => "{year}")
  cleaned = as_it_looks(text)

  // A name or a year has to stand by itself, and each version parts the text in other places. A
  // character that can't be seen parts two words as typed, but no longer breaks one up once it's
  // cleaned. The last version parts "JanNowak".
  for version in [Text(text), copy cleaned, split_at_capitals(cleaned)] {
    if find_name(version, stems) is some(word) { return word }
    if find_year(version, years) is some(number) { return number }
  }

  // This gets the version in which no separate accent or soft hyphen breaks a word up.
  if quoted_readings.find_word(cleaned, parts + years) is some(word) { return word }

  // A stretch needn't stand by itself, so no capitals are split for it. It does need a spelling's
  // exact length, which cleaning can spoil, as Ĳ becomes IJ, or restore, as a soft hyphen goes.
  if quoted_readings.find_stretch(text, hope) is some(stretch) { return stretch }
  if cleaned == text { none } else { quoted_readings.find_stretch(cleaned, hope) }
}

fn find_name(text: Str, stems: [Text]) -> Text? {
  words = words_in(text)
  for word in words {
    folded = plain(word)
    if stems.any(stem => declension.is_form_of(folded, stem)) { return word }
  }

  // A word such as "i" or "w" may have joined the run at either end.
  for run in spaced_out(words) {
    folded = plain(run.join(""))
    if stems.any(stem => folded.contains(stem)) { return run.join(" ") }
  }

  none
}

// The runs of single letters. Polish records often stress a surname as "N O W A K".
fn spaced_out(words: [Text]) -> List<List<Text>> {
  var runs: List<List<Text>> = [[]]
  for word in words {
    if word.char_count() == 1 { runs[runs.size - 1].push(word) } else { runs.push([]) }
  }

  runs.filter(run => run.size > 1)
}

// Eight digits may be a date, with the year at either end.
fn find_year(text: Str, years: [Text]) -> Text? {
  for number in unicode.split_where(text, it => not it.is_digit()) {
    if number.size is not 4 | 8 { continue }
    if years.any(year => number.starts_with(year) or number.ends_with(year)) { return Text(number) }
  }

  none
}

// Either half of a double name gives it away, but a particle such as "de" doesn't. Nor does it
// help to run the parts together, as in "OBrien".
fn name_parts(surname: Str) -> List<Text> {
  words = words_in(unicode.upper(surname))
  parts = words.map(word => plain(word)).filter(part => not part.is_empty())
  long_parts = parts.filter(part => part.char_count() > 2)
  var telling = if long_parts.is_empty() { copy parts } else { long_parts }
  if parts.size > 1 { telling.push(parts.join("")) }
  telling
}
