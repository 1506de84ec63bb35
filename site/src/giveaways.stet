// The crowd is only counted for details that an adviser asks for, and someone can as easily type
// them. So the page warns an employee who is about to. It doesn't stop them.
import text_search
import unicode
import ../../share/details { Detail }
import ../../share/former { without_former_mark }
import ../../src/account
import ../../src/profile

pub view GiveawayWarning(typed: Str, released: [Detail] = []) {
  live me = Server.account.me()
  live address = Server.account.address()
  live enrollment = Server.profile.mine()
  live found = giveaways(typed, [@address else ""])
    + names_in(typed, @me?.name else "")
    + giveaways(typed, unshared(@enrollment?.answers, released))

  <div role="status" class.sr-only={@found.is_empty()}>
    if not @found.is_empty() {
      <p class="alert warning">
        "You've written {@found.map(word => "“{word}”").join(" and ")}, which could point to you. Advisers see your words just as you type them."
      </p>
    }
  </div>
}

// Their full name, or else any words of it.
fn names_in(typed: Str, name: Str) -> List<Text> {
  words = unicode.words(name).map(word => Text(word))
  if words.size > 1 and not giveaways(typed, [name]).is_empty() { return [name] }
  giveaways(typed, words.filter(word => word.char_count() > 1))
}

// Their department and site, unless they've shared them. Someone whose profile shows "Legal
// (former)" would type just "Legal", so the mark comes off.
fn unshared(answers: profile.Answers?, released: [Detail]) -> List<Text> {
  own = answers else return []
  var names = List<Text>()
  for detail in [Detail.department(own.department), Detail.site(own.site)] {
    if not released.has(detail) { names.push(without_former_mark(detail.text())) }
  }

  names
}

fn giveaways(typed: Str, phrases: [Text]) -> List<Text> {
  text = spaced(typed)

  // A short word has to have the same capitals, or "IT" would be found in every "it". NFKC is for
  // the wide letters of a Japanese keyboard, which text_search allows for by itself.
  phrases.filter(phrase => {
    sought = spaced(phrase)
    if sought.is_blank() {
      false
    } else if phrase.char_count() <= 3 and unicode.words(phrase).size == 1 {
      unicode.nfkc(text).contains(unicode.nfkc(sought))
    } else {
      text_search.contains(text, sought)
    }
  })
}

// Puts one space on each side of every word, so that a search only finds whole words. Chinese and
// Japanese have no spaces, so each of their characters counts as a word.
fn spaced(text: Str) -> Text {
  var apart = ""
  for c in text.chars {
    apart.add(if is_chinese_or_japanese(c) { " {c} " } else { "{c}" })
  }

  words = unicode.split_where(apart, c => not unicode.is_word_char(c))
  " {words.filter(word => not word.is_empty()).join(" ")} "
}

// Unicode gives these marks no script, since both kinds of kana use them.
fn is_chinese_or_japanese(c: Char) -> Bool {
  unicode.script(c) is :han | :hiragana | :katakana | :bopomofo or c is 'ー' | 'ｰ' | 'ﾞ' | 'ﾟ'
}

expect giveaways("I'm in customer\ncare, at Zurich.", ["Customer Care", "Zürich"]).size == 2
expect giveaways("Is it annual in Yorkshire?", ["IT", "Ann", "York"]).is_empty()
expect giveaways("Ann (IT)", ["IT", "Ann", "York"]) == ["IT", "Ann"]
expect giveaways("私はＩＴ部で営業をします", ["IT", "営業部"]) == ["IT"]
expect giveaways("", [""]).is_empty()
