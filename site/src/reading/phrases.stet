// The words that banks print round their transactions.
import ./printed_date { read_month }

pub type Label = opening | closing | brought_forward | carried_forward | running | daily

const labels: List<(Text, Label)> = [
  ("opening balance", :opening),
  ("beginning balance", :opening),
  ("starting balance", :opening),
  ("start balance", :opening),
  ("previous balance", :opening),
  ("previous statement balance", :opening),
  ("balance from previous statement", :opening),
  ("closing balance", :closing),
  ("ending balance", :closing),
  ("end balance", :closing),
  ("new balance", :closing),
  ("balance brought forward", :brought_forward),
  ("balance carried forward", :carried_forward),
  ("balance forward", :brought_forward),
  ("balance b/f", :brought_forward),
  ("balance c/f", :carried_forward),
  ("brought forward", :brought_forward),
  ("carried forward", :carried_forward),
  ("balance", :running),
]

const column_words = split("""
  date post posted posting trans transaction transactions type description details particulars
  reference ref amount balance running money paid in out debit debits credit credits payment
  payments receipts deposit deposits withdrawal withdrawals withdrawn value and
  """)

const daily_words = split("""
  daily ending ledger closing running account balance balances summary information detail details
  your activity history record end of day by date continued cont cont'd
  """)

pub const currency_codes = split("USD EUR GBP CAD AUD NZD CHF JPY SEK NOK DKK PLN CZK INR ZAR SGD")

// Returns the kind of balance that the words name. "Balance transfer" isn't one.
pub fn label_of(words: [Text]) -> Label? {
  phrase = plain(words).filter(word => not is_beside_label(word)).join(" ")
  labels.first_where(((known, _)) => known == phrase).map(((_, label)) => label)
}

pub fn is_column_heading(words: [Text]) -> Bool {
  names = plain(words)
  names.size >= 3 and names.has("date") and names.all(word => column_words.has(word))
}

// Page numbers, "continued overleaf" and the small print, which is wordier than any description.
pub fn is_page_furniture(words: [Text]) -> Bool {
  match plain(words) {
    ["page" | "sheet"] | ["page" | "sheet", "of"] | ["continued", ..] => true
    ["statement", "period" | "date" | "for", ..] | ["account", "number", ..] => true
    names => names.size > 11 or is_column_heading(words)
  }
}

// As in "Daily ending balance" or "Balance by date". "Average daily balance" isn't one.
pub fn is_daily_title(words: [Text]) -> Bool {
  if not words.any(word => word.lower_ascii().starts_with("balance")) { return false }
  names = terms(words)
  names.any(word => word is "daily" | "day" | "by") and names.all(word => daily_words.has(word))
}

pub fn is_daily_column_heading(words: [Text]) -> Bool {
  terms(words).all(word => word is "date" | "amount" | "balance")
}

// As in "Transaction history" or "Date Description Amount".
pub fn heads_transactions(words: [Text]) -> Bool {
  names = terms(words)
  names.any(
    word => word is "description" | "details" | "particulars" | "transaction" | "transactions"
  ) and names.all(word => column_words.has(word) or word is "history" | "detail")
}

pub fn is_range_word(word: Str) -> Bool {
  word.lower_ascii() is "to" | "through" | "thru" | "until" | "-" | "–" | "—"
}

// As in "Your opening balance on 1 March 2026 (GBP)".
fn is_beside_label(word: Str) -> Bool {
  word is "your" | "on" | "at" | "as" | "of"
    or read_month(word) is not none
    or currency_codes.has(word.upper_ascii())
}

// Returns the words in lower case, without their punctuation, and without numbers or dates.
pub fn plain(words: [Text]) -> List<Text> {
  words
    .map(word => word.trim_chars(ascii_set(".,:;()*-/&")).lower_ascii())
    .filter(word => word.bytes.any(byte => byte is 'a'..='z') and not word[0].is_digit())
    .map(word => Text(word.trim_suffix("(£").trim_suffix("($").trim_suffix("(€")))
}

// Returns the words in lower case, cut at their punctuation. Unlike `plain`, it keeps numbers.
pub fn terms(words: [Text]) -> List<Text> {
  var text = words.join(" ").lower_ascii()
  if text.bytes.any(byte => byte >= 128) {
    for mark in ["–", "—", "£", "€"] { text = text.replace(mark, " ") }
    text = text.replace("’", "'")
  }

  text.split_in(ascii_set(" .,:;()*-+/&#$")).filter(word => word != "").map(word => Text(word))
}

pub fn split(text: Str) -> List<Text> { text.words().list().map(word => Text(word)) }
