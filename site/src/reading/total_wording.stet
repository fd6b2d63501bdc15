// The words of a total. How much it takes to be one depends on what follows from that:
// - To end a section, and be checked against its rows, a line has to say "total" (`is_total_word`).
// - To be left out with no warning, it has to say that it's no payee's (`says_it_is_a_total`).
// - To be kept out of the rows, it only has to be worded like a total (`is_total`).
import ./phrases { plain, split }

const total_words = split("total totals")

// No transaction is called by one of these.
const summing_words = total_words + split("subtotal turnover limit minimum available rate")

// A summary's line may have just one of these, but so may a transaction, as in "MONEY IN".
const kind_words = split("deposits withdrawals payments receipts credits debits purchases money")

// These only make a total along with one of those. Alone, INTEREST is a transaction.
const companion_words = split("""
  in out paid and other of for this the page period year to date fees charges interest charged
  payment due amount balance credit overdraft arranged additions subtractions transaction
  """)

// A grouped statement's totals are worded as its headings are, and may have these too. Most could
// turn a kind round, so no heading has them.
pub const section_total_words =
  total_words + split("subtotal money in out received refunds returned returns")

pub fn is_total_word(word: Text) -> Bool { total_words.has(word) }

// A balance is no transaction either, though that word alone doesn't make a total.
pub fn says_it_is_a_total(words: [Text]) -> Bool {
  plain(words).any(word => summing_words.has(word) or word == "balance")
}

pub fn is_total(words: [Text]) -> Bool {
  names = plain(words)
  names.join(" ").contains("opening balance")
    or (names.any(could_name_total) and could_be_total(words))
}

// "Interest charged" is a total in a heading, but a transaction further down.
pub fn could_be_total(words: [Text]) -> Bool {
  not words.is_empty()
    and plain(words).all(word => could_name_total(word) or companion_words.has(word))
}

fn could_name_total(word: Text) -> Bool { summing_words.has(word) or kind_words.has(word) }
