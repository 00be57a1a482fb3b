import ./reading/verses

const lexicon_text: [u8] = embed "english/lexicon.txt"

// Gives a line's syllables, with the stressed ones in capitals.
fn scanned(text: Str, divisions: Divisions = Map()) -> Text {
  var written = ""
  for syllable in of_line(verses.lines(text)[0], 0, divisions) {
    written.add(if syllable.from > 0 { "-" } else { " " })
    written.add(
      if syllable.seems_stressed {
        unicode.upper(syllable.text)
      } else {
        unicode.lower(syllable.text)
      }
    )
  }

  written.trim()
}

test "small words are weak" {
  expect scanned("The Lord is my shepherd;") == "the LORD is my SHEP-herd"
  expect scanned("thy rod and thy staff they comfort me.")
    == "thy ROD and thy STAFF they COM-fort me"
}

test "a word gives way between two stresses, unless it's a holy name or a pause follows" {
  expect scanned("beside the still waters") == "be-SIDE the still WA-ters"
  expect scanned("beside the still, waters") == "be-SIDE the STILL WA-ters"
  expect scanned("praise the Lord always") == "PRAISE the LORD AL-ways"
}

test "a run of small words finds a stress" {
  expect scanned("for thou art with me") == "for THOU art WITH me"
  expect scanned("I shall not want") == "i SHALL not WANT"
  expect scanned("know who I am") == "KNOW who i AM"
  expect scanned("O") == "O"
}

test "typed accents and hyphens are obeyed" {
  expect scanned("crownèd belovèd crown-ed") == "CROWN-èd be-LOV-èd CROWN ed"
  expect scanned("Dóminus presént ín") == "DÓ-mi-nus pres-ÉNT ÍN"
  expect scanned("crowne\u{300}d Israël") == "CROWN-e\u{300}d IS-ra-ël"
}

test "a grave accent sounds an e that the lexicon has as silent" {
  expect scanned("undefilèd, evèning") == "UN-de-FI-lèd E-vè-ning"
  expect scanned("islèd") == "ISL-èd"
}

test "an 's is a syllable where it's heard, with either apostrophe" {
  expect scanned("prince's, judge’s, church's, FOX'S") == "PRINCE-'s JUDGE-’s CHURCH-'s FOX-'s"
  expect scanned("Moses's, king's") == "MO-ses-'s KING'S"
  expect scanned("Enoch's") == "{scanned("Enoch")}-'s"
}

test "a word that's divided by hand keeps its stress on the same vowel" {
  divisions: Divisions = Map.of(
    [("blessed", [0]), ("power", [0]), ("desire", [0, 2, 4])].list(),
    it => (Text(it.0), it.1),
  )
  expect scanned("Blessed, power, desire", divisions: divisions) == "BLESSED POWER de-SI-re"
}

test "the syllables of any text spell its words" (text: Text, starts: List<Int>, is_by_hand: Bool) {
  for line in verses.lines("{text} remembered") {
    divisions: Divisions = Map.of(line.keys().filter(_ => is_by_hand), key => (key, starts))
    found = of_line(line, 0, divisions)
    for index, word in line.words {
      expect found.filter(it => it.spot.word == index).map(it => it.text).join("")
        == word.letters.join("")
    }
  }
}

const endings = ["", "s", "es", "ed", "èd", "eth", "ing", "ly", "ness", "’s", "ings", "ted"]

// The claims say nothing of a call that panics, and one word that did would blank the whole sheet.
fn expect_divided(stem: Str) {
  for ending in endings {
    word = "{stem}{ending}"
    expect of_line(verses.lines(word)[0], 0, Map()).map(it => it.text).join("") == word
  }
}

test "every word of the lexicon is divided at each letter as it's typed, with any ending" {
  set_time_limit(120s)
  words =
    lexicon_text.utf8_lossy().lower_ascii().replace("-", "").words().list().map(it => Text(it))
  expect words.size > 300
  for stem in Set.of(
    words.flat_map(word => List.filled_by(word.size, at => Text(word[..at + 1])))
  ) {
    expect_divided(stem)
  }
}

test "every short spelling is divided, with any ending" {
  set_time_limit(120s)
  pieces = "a e i u y w è be re d l q g ck".words().list()
  for first in pieces {
    for second in pieces {
      expect_divided("{first}{second}")
      for third in pieces { expect_divided("{first}{second}{third}") }
    }
  }
}

test "a grave accent on any e, of any word of the lexicon, keeps it from the vowel before it" {
  set_time_limit(120s)
  for stem in lexicon_text.utf8_lossy().lower_ascii().replace("-", "").words() {
    for ending in ["", "s", "d", "ed", "eth", "ly", "’s"] {
      word = "{stem}{ending}"
      for at in 0..stem.size + Int(ending.starts_with("e")) {
        if word[at] != 'e' { continue }
        found = of_line(verses.lines("{word[..at]}è{word[at + 1..]}")[0], 0, Map())
        syllable = found.first_where(it => it.from <= at < it.to) else panic("it's in a syllable")

        // A y or a u may be a consonant, as in "yet" and "quest".
        expect not word[syllable.from..at].bytes.any(letter => "aeio".has(letter))
      }
    }
  }
}

test "a longer word has just its own stresses, wherever it stands among small ones" {
  set_time_limit(120s)
  (before, after) = (each("", "to the ", "Lord "), each("", " me", " of it", " Lord"))
  for entry in lexicon_text.utf8_lossy().words().list().filter(it => it.has('-')) {
    word = entry.lower_ascii().replace("-", "")
    expect scanned("{before}{word}{after}").words().list().has(entry)
  }
}

fn stresses_of(text: Str) -> List<Bool> {
  of_line(verses.lines(text)[0], 0, Map()).map(it => it.seems_stressed)
}

test "hyphens between any word's syllables change no syllable or stress of its line" {
  set_time_limit(120s)
  (before, after, hyphen) = each(
    ("", "", "-"),
    ("Lord, still ", " still he is", "\u{2010}"),
    ("of the ", " to me", "\u{2011}"),
  )
  for stem in lexicon_text.utf8_lossy().lower_ascii().replace("-", "").words() {
    for ending in ["", "s", "èd", "ing", "’s"] {
      word = "{stem}{ending}"
      parts = of_line(verses.lines(word)[0], 0, Map()).map(it => it.text).join(hyphen)
      expect (parts, stresses_of("{before}{parts}{after}"))
        == (parts, stresses_of("{before}{word}{after}"))
    }
  }
}

test "other hyphenated words, and words that a dash joins, are estimated a part at a time" {
  expect scanned("our dwelling-place") == "our DWELL-ing PLACE"
  expect scanned("loving-kindness") == "LOV-ing KIND-ness"
    and scanned("sal-vation") == "SAL VA-tion"
  expect scanned("shep-her-d") == "SHEP her D"
  expect scanned("shep{each(" - ", "- ", "–", "--", ",-")}herd") == "SHEP HERD"
}

test "her accents and divisions win in a hyphenated word" {
  expect scanned("shep-hérd, sál-va-tión") == "shep HÉRD SÁL va TIÓN"
  divisions: Divisions =
    Map.of([("tion", [0, 2].list()), ("glorious", [0, 3].list())].list(), it => (Text(it.0), it.1))
  expect scanned("sal-va-tion, glo-rious", divisions: divisions) == "sal VA ti-on GLO rious"
}
