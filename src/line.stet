// Reads the words, numbers, years and formulas on one line of a rules file.
import scan
import unicode
import ./figure { Basis }
import ./formula { Formula, Term }
import ./fraction { Fraction }
import ./years { Span, Year }

// A mistake in a file that staff wrote.
pub data Mistake { line: Int, message: Text }

pub Mistake is Shown {
  fn text(self) -> Text { "line {@line}: {@message}" }
}

const word_bytes = ascii_set_where(c => c is 'a'..='z' | 'A'..='Z' | '0'..='9' | '_')
const number_bytes = ascii_set("0123456789.")

pub type Line { pub readonly number: Int, scanner: scan.Scanner }

pub fn Line.new(number: Int, text: Str) -> Line {
  // An editor may show what follows such a break as a line of its own.
  if text.find('#') is some(at) and unicode.trim(text[at..]).chars.any(is_line_break) {
    fail Mistake { line: number, message: "this comment has a line break that isn't LF or CRLF" }
  }

  Line { number, scanner: scan.new(text, scan.Comments { line: "#" }) }
}

fn is_line_break(c: Char) -> Bool {
  c is '\r' | '\u{b}' | '\u{c}' | '\u{85}' | '\u{2028}' | '\u{2029}'
}

pub fn Line.mistake(self, message: Str) -> Mistake { Mistake { line: @number, message } }

pub fn Line.is_finished(edit self) -> Bool { @scanner.skip_to_token() is none }

pub fn Line.finish(edit self) {
  if not @is_finished() { fail @mistake("unexpected '{@scanner.rest.trim()}'") }
}

pub fn Line.eat_symbol(edit self, symbol: Str) -> Bool { @scanner.eat_token(symbol) }

pub fn Line.eat_word(edit self, word: Str) -> Bool { @scanner.eat_keyword(word, word_bytes) }

pub fn Line.expect_word(edit self, word: Str) {
  if not @eat_word(word) { fail @mistake("expected '{word}'") }
}

// This is empty if no word comes next.
pub fn Line.word(edit self) -> Text { @scanner.eat_word(word_bytes) }

pub fn Line.name(edit self) -> Text {
  word = @word()
  if word.is_empty() or not word[0].is_letter() {
    fail @mistake("expected a name that begins with a letter")
  }

  word
}

pub fn Line.eat_basis(edit self) -> Basis? {
  if @eat_word("rounded") { :rounded } else if @eat_word("unrounded") { :unrounded } else { none }
}

// A number has no sign, so it's never negative.
pub fn Line.decimal(edit self) -> Fraction {
  fraction.read_decimal(@scanner.eat_word(number_bytes))
    else fail @mistake("expected a number such as 12.50")
}

pub fn Line.year(edit self) -> Year {
  years.read(@word()) else fail @mistake("expected a year from 1 to 9999")
}

// Reads 2025, or 2025-2027.
pub fn Line.span(edit self) -> Span {
  first = @year()
  last = if @eat_symbol("-") { @year() } else { first }
  if last < first { fail @mistake("the year {last} comes before {first}") }
  Span { first, last }
}

// Reads a sum such as `160% * rounded adult + unrounded child * 52 / 12 - 5`.
pub fn Line.formula(edit self) -> Formula {
  var formula = Formula {}, sign = 1
  loop {
    term = @product()
    factor = term.factor.times(fraction.whole(sign))
    if term.source is some((basis, source)) {
      formula.terms.push(Term { factor, basis, source })
    } else {
      formula.constant = formula.constant.plus(factor)
    }

    sign = if @eat_symbol("+") { 1 } else if @eat_symbol("-") { -1 } else { return formula }
  }
}

data Product { factor: Fraction = fraction.one, source: (Basis, Text)? = none }

fn Line.product(edit self) -> Product {
  var product = Product {}, has_percentage = false
  loop {
    if @eat_basis() is some(basis) {
      if product.source is not none { fail @mistake("one amount can't be multiplied by another") }
      product.source = (basis, @name())
    } else if @scanner.skip_to_token() is some(next) and next.is_letter() {
      name = @word()
      fail @mistake("write 'rounded {name}' or 'unrounded {name}'")
    } else {
      product.factor = product.factor.times(@decimal())
      if @eat_symbol("%") {
        product.factor = product.factor.percent()
        has_percentage = true
      }
    }

    while @eat_symbol("/") {
      divisor = @decimal()
      if divisor.sign() <= 0 { fail @mistake("can't divide by zero") }
      product.factor = product.factor.over(divisor)
    }

    if not @eat_symbol("*") { break }
  }

  // Whoever writes `rounded adult + 5%` doesn't mean to add 0.05.
  if has_percentage and product.source is none {
    fail @mistake("say what the percentage is of, as in '5% * rounded NAME'")
  }

  product
}
