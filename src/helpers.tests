// What the tests of several modules share. Their sample ledgers and games are in samples.tests.
import ./session { Session }

pub fn on_one_line(text: Str) -> Text { text.words().list().join(" ") }

// Returns the words before and after `middle`.
pub fn around(words: Str, middle: Str) -> (Text, Text) {
  (before, some(after)) = words.cut_text(middle) else panic("no `{middle}` in: {words}")
  (before, after)
}

// The empty one comes first, and each keeps the items' order.
pub fn subsets<T: Copy>(items: [T]) -> List<List<T>> {
  var all: List<List<T>> = [[]]
  for item in items { all.append(all.map(subset => subset + [item])) }
  all
}

pub fn subsets_of_size<T: Copy>(items: [T], size: Int) -> List<List<T>> {
  subsets(items).filter(subset => subset.size == size)
}

pub fn ask(edit session: Session, line: Str) -> Text { session.reply(line) else panic("no reply") }

pub fn ask_on_one_line(edit session: Session, line: Str) -> Text {
  on_one_line(ask(edit session, line))
}

pub fn type_lines(edit session: Session, lines: [Str]) {
  for line in lines { _ = ask(edit session, line) }
}

pub fn last_reply(take session: Session, lines: [Str]) -> Text {
  var reply = ""
  for line in lines { reply = session.reply(line) else "" }
  reply
}
