const entries: [u8] = embed "lexicon.txt"

// Writes a word as the lexicon does.
fn divided(word: [u8]) -> Text {
  found = beats(word)
  syllables = List.filled_by(found.size, i => {
    letters = word[found[i].start..found.get(i + 1)?.start else word.size].utf8_lossy()
    if found[i].is_stressed { letters.upper_ascii() } else { letters }
  })

  syllables.join("-")
}

fn expect_all(written: Str) {
  for word in written.words() { expect divided(word.lower_ascii().replace("-", "")) == word }
}

test "a silent e, and vowels that make one sound, add no syllable" {
  expect_all("PRAISE TONGUE LEAGUE FRIEND EYE HOUR GUEST O'ER HEAV'N NA-tion MIL-lion PA-tience")
}

test "vowels that are sounded apart, and a last l or r, add one" {
  expect_all("LI-on QUI-et RU-in GLO-ri-ous POW-er ROY-al TEM-ple SCEP-tre")
}

test "an ending adds a syllable only where it's heard" {
  expect_all("CRIED CROWNED PLANT-ed BLOT-ted KIN-dled a-GREED NEED GATES JUDG-es MER-cies NAME'S")
  expect_all("MAK-eth RUN-neth SE-eth TRI-eth TREM-bling SPRING HO-li-ness SURE-ly HOR-ri-bly")
}

test "a prefix moves the stress, unless the rest is weak" {
  expect_all("be-HOLD de-STROY re-JOIC-eth for-SA-ken re-MEM-ber a-WAY BET-ter EN-ter A-ble")
}

test "some endings fix the stress" {
  expect_all("sal-VA-tion GE-ne-RA-tions i-NI-qui-ties GLO-ri-fied re-LI-gion e-TER-nal")
}

test "the lexicon's words are found under their endings" {
  expect_all("IS-ra-el's COM-fort-ed PROM-ised in-HAB-it-est ful-FILLED SAT-is-fi-eth WICK-ed-ness")
}

test "every word of the lexicon reads as it's written there" { expect_all(entries.utf8_lossy()) }

// The owner's own syllables stay as they are, so a stress that's corrected on one stays on it.
test "an 's adds one weak syllable after just the hissing endings, whatever comes before them" {
  set_time_limit(120s)
  hissing = "s x z ch sh ce ge se ze".words().list()
  others = "a c e g h y th ph ke te ve the che".words().list()
  for stem in "a {entries.utf8_lossy()}".lower_ascii().replace("-", "").words() {
    for owner in [Text(stem)] + (hissing + others).flat_map(it => ["{stem}{it}", Text(it)].list()) {
      (plain, owning) = (beats(owner), beats("{owner}'s"))
      expect owning.size == plain.size + Int(hissing.any(it => owner.ends_with(it)))
      expect owning[..plain.size] == plain
      expect owning[plain.size..].all(it => not it.is_stressed and it.start >= owner.size)
    }
  }
}

test "any spelling has a stress, and syllables that lie in order" (picks: List<u8>) {
  pieces = "a e i o u y E ' s ed eth le re be gu qu w x ck t ness ly tion ic".words().list()
  word = "x{picks.map(pick => pieces[Int(pick) % pieces.size]).join("")}"
  for start in 0..min(word.size, 2) {
    found = beats(word[start..])
    expect found[0].start == 0 and found.all(beat => beat.start < word.size - start)
    expect found.any(beat => beat.is_stressed)
    for i in 1..found.size { expect found[i - 1].start < found[i].start }
  }
}
