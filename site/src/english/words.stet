// Estimates a word's syllables and stress. It looks the word up, or else takes off an ending and
// tries again, and in the end goes by the spelling.
import ./lexicon
import ./spelling { could_be_word, ends_in_sounded_liquid, has_vowel, last_rhyme, syllable_starts }

// One syllable, which begins at the letter `start`.
pub data Beat { start: Int, is_stressed: Bool }

// No English word is this long, so a longer one isn't worth taking apart.
const longest_word = 40

const weak_suffixes = ["ness", "less", "ful", "ly", "ment", "ship", "hood", "ward", "some", "fold"]
const verb_endings = ["eth", "est", "ing", "Ed"]

// An 's is a syllable after one of these.
const hissing_endings = ["s", "x", "z", "ch", "sh", "ce", "ge", "se", "ze"]

// The stress comes one syllable before the first of these endings, and two before the second.
const stress_before = [
  "tion", "sion", "gion", "nion", "cian", "cious", "tious", "cient", "tial", "cial", "ic",
]

const stress_two_before = [
  "ity", "ety", "ify", "ical", "ious", "uous", "eous", "ian", "ial", "ual", "ient", "ience",
]

// A word that begins with one of these is stressed later, unless it has nowhere else but a weak
// rhyme.
const weak_prefixes = [
  "be", "de", "re", "pre", "pro", "for", "per", "pur", "sur", "sub", "sup", "sus", "con", "com",
  "cor", "dis", "mis", "en", "em", "ex", "in", "im", "un", "up", "ob", "op", "of", "ab", "ac", "ad",
  "af", "an", "ap", "as", "at", "a", "e", "with", "trans",
]

const weak_rhymes = ["er", "e", "y", "en", "on", "el", "il", "al", "ow", "ant", "age", "ish", "ous"]

// Takes a word that's written as spelling.stet asks.
pub fn beats(word: [u8]) -> List<Beat> {
  if word.size > longest_word { return by_spelling(word) }
  as_listed(word) else with_ending(word) else by_spelling(word)
}

// The lexicon has no accents, so a syllable that has an accented e may have to be parted again.
fn as_listed(word: [u8]) -> List<Beat>? {
  listed = try lexicon.find(word.lower_ascii())
  var found = List<Beat>()
  for i, beat in listed {
    found.push(beat)
    letters = word[beat.start..listed.get(i + 1)?.start else word.size]
    if not letters.has('E') { continue }
    for start in syllable_starts(letters)[1..] {
      found.push(Beat { start: beat.start + start, is_stressed: false })
    }
  }

  found
}

fn with_ending(word: [u8]) -> List<Beat>? {
  if word.strip_suffix("'s") is some(owner) {
    if hissing_endings.any(it => owner.ends_with(it)) {
      return beats(owner) + [Beat { start: owner.size, is_stressed: false }]
    }

    if has_vowel(owner) { return beats(owner) }
  }

  if word.ends_with("s") and not ["ss", "us", "is"].any(it => word.ends_with(it)) {
    return plural(word)
  }

  if word.ends_with("ed") and not word.ends_with("eed") { return past(word) }
  for ending in verb_endings {
    if word.strip_suffix(ending) is some(stem) and has_vowel(stem) { return with_syllable(stem) }
  }

  for suffix in weak_suffixes {
    stem = word.strip_suffix(suffix) else continue
    if stem.size < 3 or not has_vowel(stem) or (suffix == "ly" and stem.ends_with("b")) { continue }
    return beats(with_y(stem)) + [Beat { start: stem.size, is_stressed: false }]
  }

  none
}

fn plural(word: [u8]) -> List<Beat>? {
  if word.strip_suffix("es") is some(stem) and has_vowel(stem) {
    if ["s", "x", "z", "c", "g", "ch", "sh"].any(it => stem.ends_with(it)) {
      return with_syllable(stem)
    }

    if stem.ends_with("i") { return stem_beats(stem) }
  }

  beats(word[..word.size - 1])
}

fn past(word: [u8]) -> List<Beat>? {
  stem = word[..word.size - 2]
  if not has_vowel(stem) { return none }
  if stem.ends_with("t") or stem.ends_with("d") { with_syllable(stem) } else { stem_beats(stem) }
}

// Adds a weak syllable that begins with a vowel, as in "mak-eth" and "sit-teth".
fn with_syllable(stem: [u8]) -> List<Beat> {
  found = stem_beats(stem)

  // In "trem-bling" the ending takes over the stem's last syllable, but "isle" has none to spare.
  if found.size > 1 and ends_in_sounded_liquid(concat([stem, "e"])) { return found }
  found + [Beat { start: stem.size - Int(is_doubled(stem)), is_stressed: false }]
}

// An ending may have taken a stem's e, doubled its last letter or turned its y into an i.
fn stem_beats(stem: [u8]) -> List<Beat> {
  with_e = concat([stem, "e"])
  has_lost_e = stem.ends_with("c") or stem.ends_with("v") or ends_in_sounded_liquid(with_e)
  single = stem[..stem.size - Int(is_doubled(stem))]
  lexicon.find(with_y(stem))
    else lexicon.find(with_e)
    else lexicon.find(single)
    else by_spelling(if has_lost_e { with_e } else { with_y(stem) })
}

fn is_doubled(stem: [u8]) -> Bool {
  [.., before, last] = stem else return false
  before == last and last is 'b' | 'd' | 'g' | 'm' | 'n' | 'p' | 'r' | 't'
}

fn with_y(stem: [u8]) -> List<u8> {
  if stem.strip_suffix("i") is some(rest) { concat([rest, "y"]) } else { stem }
}

fn by_spelling(word: [u8]) -> List<Beat> {
  var starts = syllable_starts(word)

  // The usual break would make "des-troy".
  if starts.size > 1
      and ["be", "de", "re"].any(it => word.starts_with(it))
      and could_be_word(word[2..]) {
    starts[1] = 2
  }

  stress = main_stress(word, starts)

  // A long word also leans on its first syllable, as "generation" does.
  List.filled_by(starts.size, i => Beat {
    start: starts[i],
    is_stressed: i == stress or (i == 0 and stress >= 2),
  })
}

fn main_stress(word: [u8], starts: [Int]) -> Int {
  count = starts.size
  if count == 1 { return 0 }
  if stress_before.any(it => word.ends_with(it)) { return count - 2 }
  if stress_two_before.any(it => word.ends_with(it)) { return max(count - 3, 0) }

  has_prefix = weak_prefixes.any(it => it.bytes == word[..starts[1]])
  ends_weakly = weak_rhymes.any(it => it.bytes == last_rhyme(word))
  if count == 2 { return Int(has_prefix and not ends_weakly) }
  if count == 3 and has_prefix and ends_weakly { return 1 }

  // As in Latin, the last syllable but one has the stress if it's heavy, and else the one before.
  is_heavy = last_rhyme(word[starts[count - 2]..starts[count - 1]]).size > 1
  if is_heavy { count - 2 } else { count - 3 }
}
