// The crowd is only counted for details that an adviser asks for, and someone can as easily type
// them. So the page warns an employee who is about to. It doesn't stop them.
import text_search
import unicode
import ../../share/details { Detail, former_mark }
import ../../src/account
import ../../src/profile

pub view GiveawayWarning(typed: Str, released: [Detail] = []) {
  live me = Server.account.me()
  live enrollment = Server.profile.mine()
  live found = giveaways(typed, secrets(@me?.name else "", @enrollment?.answers, released))

  <div role="status" class.sr-only={@found.is_empty()}>
    if not @found.is_empty() {
      <p class="alert warning">
        "You've written {@found.map(word => "“{word}”").join(" and ")}, which could point to you. Advisers see your words just as you type them."
      </p>
    }
  </div>
}

fn secrets(name: Str, answers: profile.Answers?, released: [Detail]) -> List<Text> {
  var words = unicode.words(name).filter(word => word.char_count() > 1).map(word => Text(word))
  own = answers else return words
  for detail in [Detail.department(own.department), Detail.site(own.site)] {
    shown = detail.text()
    if not released.has(detail) { words.push(shown.strip_suffix(former_mark) else shown) }
  }

  words
}

fn giveaways(typed: Str, phrases: [Text]) -> List<Text> {
  text = spaced(typed)

  // A short one has to have the same capitals, or "IT" would be found in every "it".
  phrases.filter(phrase => {
    if phrase.char_count() <= 3 {
      text.contains(spaced(phrase))
    } else {
      text_search.contains(text, spaced(phrase))
    }
  })
}

// Puts one space on each side of every word, so that a search only finds whole words.
fn spaced(text: Str) -> Text {
  words = unicode.split_where(text, c => not unicode.is_word_char(c))
  " {words.filter(word => not word.is_empty()).join(" ")} "
}

expect giveaways("I'm in customer\ncare, at Zurich.", ["Customer Care", "Zürich"]).size == 2
expect giveaways("Is it annual in Yorkshire?", ["IT", "Ann", "York"]).is_empty()
expect giveaways("Ann (IT)", ["IT", "Ann", "York"]) == ["IT", "Ann"]
