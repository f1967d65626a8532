// A title such as "Vegan Chili" makes promises too, and a diner believes them as readily as the
// small print.
import unicode
import ./concerns { Concern, concerns_named }
import ./denials { begins_denial, casts_doubt, is_kind_of_dish, is_negation }
import ./names
import ./promises { Promise, has_opening, is_opening, promise_against, promise_named }
import ./wordings { harmless_phrases, harmless_words, often_avoided }

// A run of letters and digits. `gap` is all the spaces and marks before it, so that no mark can
// hide a claim. A title's last word is empty, and holds the marks at its end.
data Word { gap: Text, text: Text, key: Text }

// A promise that's made by the words of a title from `from` up to `to`.
data Statement { promise: Promise, from: Size, to: Size }

// "Does not contain any tree nuts" is as long as a promise gets.
const most_words = 6

// Word processors put in their own hyphens and spaces, which look the same on paper.
fn as_typed(title: Str) -> Text {
  var typed = ""
  for c in title.chars {
    if unicode.is_default_ignorable(c) { continue }
    typed.push_char(
      if c is '\u{2010}'..='\u{2013}' { '-' } else if c == '\u{a0}' { ' ' } else { c }
    )
  }

  typed
}

fn words_with_gaps(title: Str) -> List<Word> {
  chars = as_typed(title).char_list()
  var words = List<Word>(), gap = "", text = ""
  for at, c in chars + [' '] {
    is_apostrophe = c is '\'' | '’'
      and not text.is_empty()
      and chars.get(at + 1) is some(next)
      and unicode.is_letter(next)
    if unicode.is_word_char(c) or is_apostrophe {
      text.push_char(c)
      continue
    }

    if not text.is_empty() {
      words.push(Word { gap, text, key: names.key(text).replace("’", "'") })
      (gap, text) = ("", "")
    }

    gap.push_char(c)
  }

  words + [Word { gap, text: "", key: "" }]
}

fn keys_of(words: [Word]) -> Text { words.map(word => word.key).join(" ") }

fn is_free_range(words: [Word], at: Int) -> Bool {
  words[at].key == "free" and words.get(at + 1)?.key == "range"
}

fn known_statement(words: [Word], from: Size) -> Statement? {
  for to in from + 1..min(from + most_words + 1, words.size) {
    // "Eggs, free-range" and "Chicken, less salt" deny nothing.
    if is_free_range(words, to - 1) and words[to].gap == "-" { continue }
    if words[to - 1].key == "less" and words[to - 1].gap != "-" { continue }

    promise = promise_named(keys_of(words[from..to]))
    if promise is not :other(_) { return Statement { promise, from, to } }
  }

  none
}

// The promise that begins at a word, if one does.
fn statement_at(words: [Word], from: Size) -> Statement? {
  if known_statement(words, from) is some(known) { return known }

  // "Sugar-free" is a promise, though it can't be checked. "Cake Free of Nuts" isn't free of cake.
  next = try words.get(from + 1)
  is_hyphenated = next.gap == "-"
  if next.key != "free" or is_free_range(words, from + 1) { return none }
  if not is_hyphenated
      and (known_statement(words, from + 1) is not none
        or unfollowed_start(words, from + 1) is not none) {
    return none
  }

  joint = if is_hyphenated { "-" } else { " " }
  Statement { promise: :other("{words[from].key}{joint}free"), from, to: from + 2 }
}

// Whether it's a promise about meat or the like, and not about an allergen.
fn is_dietary(promise: Promise) -> Bool {
  promise is :free_of(concern) and not concern.must_be_listed
}

fn is_joiner(word: Word) -> Bool { word.key is "and" | "or" | "nor" }

fn after_joiners(words: [Word], at: Size) -> Size {
  var next = at
  while is_joiner(words[next]) { next += 1 }
  next
}

fn before_joiners(words: [Word], at: Size) -> Size {
  var end = at
  while end > 0 and is_joiner(words[end - 1]) { end -= 1 }
  end
}

// What makes a word the next in a list. A `mark` is a comma or a slash.
type Tie = joiner | mark | hyphen

fn tie_before(words: [Word], at: Size) -> Tie? {
  (end, gap) = (before_joiners(words, at), words[at].gap[..])
  if end == 0 { return none }
  if end < at or gap.has('&') or gap.has('+') { return :joiner }
  if gap == "-" { return :hyphen }
  if gap.has(',') or gap.has('/') { :mark } else { none }
}

// Whether a list runs through a word that isn't followed. It doesn't in "Peanut Noodles, Gluten
// Free", "Sesame-Crusted, Gluten Free" or "Fish and Chips, Gluten Free".
fn runs_through(words: [Word], at: Size, before: Tie?) -> Bool {
  if "{words[at].gap}{words[at + 1].gap}".char_list().any(c => "()[]".chars.has(c)) { return false }
  (before, tie_before(words, after_joiners(words, at + 1))) is (some(:mark), some(:mark | :joiner))
    | (some(:joiner), some(:joiner))
    | (some(:hyphen), some(:hyphen))
}

// One thing in a list. It has no promise if it's a single word that isn't followed.
data Item { promise: Promise?, from: Size, to: Size }

// The promise to be free of what these words name, if they're all in the title and name one thing.
fn name_at(words: [Word], from: Int, to: Int) -> Item? {
  if from < 0 or to >= words.size { return none }
  Item { promise: some(try promise_against(keys_of(words[from..to]))), from, to }
}

// In "Egg, Sugar and Dairy Free", the last word is shared. These are the things that share it with
// a statement, beginning with the nearest.
//
// A word that isn't followed may be the dish's name, so it's `undecided` until something further on
// shows that the list runs through it. Those that are still undecided at the end are left out.
fn items_before(words: [Word], statement: Statement) -> List<Item> {
  var items = List<Item>(), undecided = List<Item>(), from = statement.from
  var is_about_diet = is_dietary(statement.promise)
  while tie_before(words, from) is not none {
    to = before_joiners(words, from)
    name = name_at(words, Int(to) - 2, to) else name_at(words, to - 1, to)
    item = name else Item { promise: none, from: to - 1, to }
    undecided.push(item)
    from = item.from

    // "Chicken and Gluten-Free Dumplings" aren't free of chicken.
    if item.promise is some(promise) and (is_about_diet or not is_dietary(promise)) {
      items.append(replace(edit undecided, []))
      is_about_diet = is_dietary(promise)
      continue
    }

    tie = tie_before(words, from)
    begins_phrase = (from == 0 or not words[from].gap.is_blank()) and tie is none | some(:mark)
    if begins_phrase and often_avoided.has(words[from].key) {
      items.append(replace(edit undecided, []))
    }

    if not runs_through(words, from, tie) { break }
  }

  items
}

// The same for "No Nuts, Onions or Sesame", where the first word is shared. `first_tie` is what
// ties on the thing that's at `start`.
fn items_from(words: [Word], start: Size, first_tie: Tie?) -> List<Item> {
  var items = List<Item>(), undecided = List<Item>(), from = start, tie = first_tie
  while tie is not none and from < words.size - 1 {
    name = name_at(words, from, from + 2) else name_at(words, from, from + 1)
    item = name else Item { promise: none, from, to: from + 1 }

    // The list ends at another claim, such as "dairy free". "Eggs, free of soy" isn't one.
    is_before_claim = name is not none and known_statement(words, item.to) is not none
    if statement_at(words, from) is not none and not is_before_claim { break }
    undecided.push(item)

    (is_joined, is_avoided) = (tie == :joiner, often_avoided.has(words[from].key))
    ends_phrase = item.to == words.size - 1 or not words[item.to].gap.is_blank()
    is_last = if ends_phrase { is_joined or is_avoided } else { is_joined and is_avoided }
    if name is not none or is_last { items.append(replace(edit undecided, [])) }
    if name is none and not runs_through(words, from, tie) { break }

    from = after_joiners(words, item.to)
    tie = tie_before(words, from)
  }

  items
}

// The words of a claim, or of a list of them. `others` are those in it that aren't followed.
data Span { from: Size, to: Size, promises: List<Promise> = [], others: List<Text> = [] }

fn Span.moved_on(self, count: Size) -> Span {
  Span { ..self, from: @from + count, to: @to + count }
}

fn Span.with_items(self, words: [Word], items: [Item]) -> Span {
  Span {
    from: min(@from, items.last()?.from else @from),
    to: max(@to, items.last()?.to else @to),
    promises: @promises + items.filter_map(item => item.promise),
    others: items.filter(item => item.promise is none).map(item => words[item.from].key),
  }
}

// A list such as "no onions or peanuts", whose first thing makes no promise.
fn unfollowed_start(words: [Word], from: Size) -> Span? {
  for to in from + 1..min(from + most_words, words.size - 1) {
    if not is_opening(keys_of(words[from..to])) { continue }
    first = words[to]
    if is_kind_of_dish(words[from].text, first.text) or first.key.bytes.any(c => c.is_digit()) {
      continue
    }

    items = items_from(words, to, if first.gap == "-" { :hyphen } else { :mark })
    if items.any(item => item.promise is not none) {
      return Span { from, to }.with_items(words, items)
    }
  }

  none
}

// The claim that begins at a word, if one does, with all that shares its "free" or its "no".
fn span_at(words: [Word], from: Size) -> Span? {
  statement = statement_at(words, from) else return unfollowed_start(words, from)
  span = Span { from, to: statement.to, promises: [statement.promise] }
  if words[statement.to - 1].key is "free" | "none" {
    list = span.with_items(words, items_before(words, statement))
    unchecked = list.others.map(other => Promise.other("{other}-free"))
    return Span { ..list, promises: list.promises + unchecked }
  }

  if not has_opening(keys_of(words[from..statement.to])) { return span }
  next = after_joiners(words, statement.to)
  span.with_items(words, items_from(words, next, tie_before(words, next)))
}

fn spans_in(words: [Word]) -> List<Span> {
  var spans = List<Span>()

  // The words before `done` are in an earlier span, or were passed over by it.
  var done: Size = 0
  for at in 0..words.size - 1 {
    if at < done { continue }
    span = span_at(words[done..], at - done) else continue
    if at > done and is_negation(words[at - 1].text, words[at].gap) { continue }
    spans.push(span.moved_on(done))
    done += span.to
  }

  spans
}

// These go with a claim when it's taken out of a title. Any other mark might mean something.
const separators = ",.:;*!/|+-—\"'"

fn is_opener(c: Char) -> Bool { "{separators} ([“‘".chars.has(c) }
fn is_closer(c: Char) -> Bool { "{separators} )]”’".chars.has(c) }

fn text_of(words: [Word]) -> Text { words.map(word => "{word.gap}{word.text}").join("") }

// The words outside the spans, and the others that are in them.
fn text_beside(take words: List<Word>, spans: [Span]) -> Text {
  var plain = "", done: Size = 0
  for span in spans {
    plain.add(text_of(words[done..span.from]))
    plain.add(unicode.split_suffix_where(words[span.from].gap, is_opener).0)
    plain.add(" {span.others.join(" ")} ")
    done = span.to
    words[done].gap = unicode.split_prefix_where(words[done].gap, is_closer).1
  }

  plain.add(text_of(words[done..]))
  plain.words().list().join(" ")
}

// Splits a title into its plain words and the promises that it makes.
fn split(title: Str) -> (Text, List<Promise>) {
  words = words_with_gaps(title)
  spans = spans_in(words)
  (text_beside(words, spans), spans.flat_map(span => span.promises))
}

pub fn promises_in(title: Str) -> List<Promise> { split(title).1 }

pub fn words_beside_claims(text: Str) -> Text { split(text).0 }

// Whether some words make their claims and say nothing else. There's no end to the ways of taking a
// claim back, so any word that isn't known to be harmless might be one.
pub fn is_only_claims(words: Str) -> Bool {
  var text = names.key(words)
  for (phrase, gist) in harmless_phrases { text = text.replace(phrase, gist) }
  rest = unicode.split_where(split(text).0, c => is_opener(c) or is_closer(c))
  rest.all(word => word.is_empty() or harmless_words.has(word))
}

// Whether the words beside some claims may take them back. "May contain" is about something else.
pub fn is_doubted(words: Str) -> Bool {
  casts_doubt(names.key(split(words).0).replace("may contain", ""))
}

// A title in pieces, of which each is a bracket with all that's in it, or what's between two.
fn pieces_of(title: Str) -> List<Text> {
  var pieces = List<Text>(), piece = "", depth = 0
  for c in title.chars {
    if c is '(' | '[' {
      if depth == 0 { pieces.push(replace(edit piece, "")) }
      depth += 1
    }

    piece.push_char(c)
    if c is ')' | ']' and depth > 0 {
      depth -= 1
      if depth == 0 { pieces.push(replace(edit piece, "")) }
    }
  }

  pieces + [piece]
}

fn is_bracket(piece: Str) -> Bool { piece.starts_with("(") or piece.starts_with("[") }

// What's in each of a title's brackets.
pub fn asides_in(title: Str) -> List<Text> {
  pieces_of(title)
    .filter(piece => is_bracket(piece))
    .map(piece => { Text(unicode.split_suffix_where(piece[1..], is_closer).0) })
}

// What goes with the claims: all of each hyphenated word, and any joining word that would dangle.
fn widened(words: [Word], spans: [Span]) -> List<Span> {
  var wide = List<Span>()
  for span in spans {
    var from = span.from, to = span.to
    while from > 0 and words[from].gap == "-" { from -= 1 }
    while words[to].gap == "-" { to += 1 }
    if to == words.size - 1 {
      while from > 0 and (is_joiner(words[from - 1]) or words[from - 1].key == "with") { from -= 1 }
    }

    while wide.last() is some(last) and after_joiners(words, last.to) >= from {
      (from, to) = (min(from, last.from), max(to, last.to))
      _ = wide.pop()
    }

    wide.push(Span { from, to: if from == 0 { after_joiners(words, to) } else { to } })
  }

  wide
}

// A title's text before, between and after the brackets that have a claim. Their marks stay with
// that text, so that no hyphen beside one is taken to join two words.
fn around_claiming_brackets(title: Str) -> List<Text> {
  var texts: List<Text> = [""]
  for piece in pieces_of(title) {
    if is_bracket(piece) and not promises_in(piece).is_empty() {
      texts[texts.size - 1].add("(")
      texts.push(")")
    } else {
      texts[texts.size - 1].add(piece)
    }
  }

  texts
}

// What's left to print of a title once its claims have gone. Taking them out may make a new one.
fn name_in(title: Str) -> Text {
  var words = List<Word>(), spans = List<Span>()
  for text in around_claiming_brackets(title) {
    // A bracket goes whole, so it has a span, which is the empty word that ends the text before it.
    start = words.size
    if start > 0 { spans.push(Span { from: start - 1, to: start }) }

    words.append(words_with_gaps(text))
    spans += spans_in(words[start..]).map(span => span.moved_on(start))
  }

  rest = text_beside(words, widened(words, spans))
  name = rest.strip_prefix("& ") else rest.strip_suffix(" &") else rest

  // In "Pilaf-GF", the hyphenated word is all that there is.
  if name.is_empty() { text_of(words[..spans.first()?.from else 0]).trim() } else { name }
}

const blank_title = "Today's dish"

pub fn without_promises(title: Str) -> Text {
  claim promises_in(result).is_empty()

  var plain: Text = title
  while not promises_in(plain).is_empty() {
    plain = name_in(plain)
    if plain.is_empty() { plain = blank_title }
  }

  plain
}

// Cuts a title's plain words where a denial begins, or at the bracket before it. A denial such as
// "no onions" makes no promise, and there's no telling where it ends.
fn cut_at_denial(title: Str) -> (Text, Text?) {
  plain = split(title).0
  words = plain.words().list()
  for at, word in words {
    if not begins_denial(word, words.get(at + 1) else "") { continue }
    from = words[..=at].find_last_where(it => it.starts_with("(")) else at
    return (words[..from].join(" "), words[from..].join(" "))
  }

  (plain, none)
}

pub fn denial_in(title: Str) -> Text? { cut_at_denial(title).1 }

pub fn is_only_a_name(text: Str) -> Bool {
  promises_in(text).is_empty() and denial_in(text) is none
}

// A station such as "Nut-Free Bar" is a claim too, and so is a batch's number such as "GF 12".
pub fn misleads(name: Str, concern: Concern) -> Bool {
  claim if concern == :unknown { result == not is_only_a_name(name) }

  promises_in(name).any(promise => promise.is_broken_by(concern))
    or (concern == :unknown and denial_in(name) is not none)
}

// Whether a title's other words may take back its claims, as in "Pie (not vegan or GF)". A dish is
// still checked against those claims, but they can't be printed apart from those words.
pub fn is_hedged(title: Str) -> Bool { denial_in(title) is not none or casts_doubt(split(title).0) }

// What a title can still say of a dish with unknown contents.
pub fn without_promises_or_denials(title: Str) -> Text {
  claim promises_in(result).is_empty() and denial_in(result) is none

  var plain: Text = title
  while not promises_in(plain).is_empty() or denial_in(plain) is not none {
    plain = cut_at_denial(without_promises(plain)).0
    if plain.is_empty() { plain = blank_title }
  }

  plain
}
