import ./verses

// Gives a line's syllables, with the stressed ones in capitals.
fn scanned(text: Str, divisions: Divisions = Map()) -> Text {
  var written = ""
  for syllable in of_line(verses.lines(text)[0], 0, divisions) {
    written.add(if syllable.from > 0 { "-" } else { " " })
    written.add(
      if syllable.seems_stressed {
        unicode.upper(syllable.text)
      } else {
        unicode.lower(syllable.text)
      }
    )
  }

  written.trim()
}

test "small words are weak" {
  expect scanned("The Lord is my shepherd;") == "the LORD is my SHEP-herd"
  expect scanned("thy rod and thy staff they comfort me.")
    == "thy ROD and thy STAFF they COM-fort me"
}

test "a word gives way between two stresses, unless it's a holy name or a pause follows" {
  expect scanned("beside the still waters") == "be-SIDE the still WA-ters"
  expect scanned("beside the still, waters") == "be-SIDE the STILL WA-ters"
  expect scanned("praise the Lord always") == "PRAISE the LORD AL-ways"
}

test "a run of small words finds a stress" {
  expect scanned("for thou art with me") == "for THOU art WITH me"
  expect scanned("I shall not want") == "i SHALL not WANT"
  expect scanned("know who I am") == "KNOW who i AM"
  expect scanned("O") == "O"
}

test "typed accents and hyphens are obeyed" {
  expect scanned("crownèd belovèd crown-ed") == "CROWN-èd be-LOV-èd CROWN ed"
  expect scanned("Dóminus presént ín") == "DÓ-mi-nus pres-ÉNT ÍN"
  expect scanned("crowne\u{300}d Israël") == "CROWN-e\u{300}d IS-ra-ël"
}

test "a word that's divided by hand keeps its stress on the same vowel" {
  divisions: Divisions = Map.of(
    [("blessed", [0]), ("power", [0]), ("desire", [0, 2, 4])].list(),
    it => (Text(it.0), it.1),
  )
  expect scanned("Blessed, power, desire", divisions: divisions) == "BLESSED POWER de-SI-re"
}

test "the syllables of any text spell its words" (text: Text, starts: List<Int>, is_by_hand: Bool) {
  for line in verses.lines("{text} remembered") {
    divisions: Divisions = Map.of(line.keys().filter(_ => is_by_hand), key => (key, starts))
    found = of_line(line, 0, divisions)
    for index, word in line.words {
      expect found.filter(it => it.spot.word == index).map(it => it.text).join("")
        == word.letters.join("")
    }
  }
}
