// Divides a plain word by its spelling alone. A word here is in small ASCII letters, except that a
// capital E stands for an accented e, which is never silent.

// A run of letters that makes one vowel sound.
data Vowel { start: Int, end: Int }

const one_sound = ["ch", "ph", "sh", "th", "wh", "qu", "gu"]

const blends = [
  "bl", "br", "cl", "cr", "dr", "fl", "fr", "gl", "gr", "pl", "pr", "tr", "thr", "phr", "chr",
]

const s_blends = [
  "sc", "scr", "sk", "sl", "sm", "sn", "sp", "spl", "spr", "st", "str", "sw", "tw", "dw",
]

// Where each syllable begins. A word with no vowel is still one syllable.
pub fn syllable_starts(word: [u8]) -> List<Int> {
  vowels = sounded_vowels(word)
  var starts: List<Int> = [0]
  for i in 1..vowels.size {
    starts.push(break_between(word, vowels[i - 1].end, vowels[i].start))
  }

  starts
}

pub fn has_vowel(word: [u8]) -> Bool { not sounded_vowels(word).is_empty() }

// Whether the letters could be a word of their own, as "stroy" could and "tter" couldn't.
pub fn could_be_word(letters: [u8]) -> Bool {
  first = sounded_vowels(letters).first() else return false
  is_onset(letters[..first.start])
}

// The last vowel and whatever follows it, such as the "oy" of "destroy".
pub fn last_rhyme(word: [u8]) -> [u8] { word[sounded_vowels(word).last()?.start else 0..] }

fn sounded_vowels(word: [u8]) -> List<Vowel> {
  var vowels = List<Vowel>()
  for at in 0..word.size {
    if not is_vowel(word, at) { continue }
    if edit vowels.last() is some(last)
        and last.end == at
        and not is_hiatus(word, at, vowels.size == 1) {
      last.end += 1
    } else {
      vowels.push(Vowel { start: at, end: at + 1 })
    }
  }

  if vowels.size > 1 and vowels[vowels.size - 1].start == word.size - 1 and has_silent_e(word) {
    _ = vowels.pop()
  }

  vowels
}

fn is_plain_vowel(letter: u8) -> Bool { letter is 'a' | 'e' | 'i' | 'o' | 'u' | 'E' }

fn is_vowel(word: [u8], at: Int) -> Bool {
  before = word.get(at - 1) else ' '
  match word[at] {
    'y' => at > 0
    'w' => before == 'o'
    '\'' => is_plain_vowel(before)  // "O'er" is one syllable.
    'u' => before != 'q'
      and not (before == 'g' and (word.get(at + 1).map(is_plain_vowel) else true))
    else => is_plain_vowel(word[at])
  }
}

// Whether the vowel at `at` is sounded apart from the one just before it, as in "li-on".
fn is_hiatus(word: [u8], at: Int, is_first_syllable: Bool) -> Bool {
  pair = word[at - 1..]
  if pair[0] is 'y' | 'w' { return pair != "ye".bytes and pair != "we".bytes }
  if pair[1] == 'E' { return true }

  // After these letters an i or an e only softens them, as in "nation" and "righteous".
  softens = not is_first_syllable and word[at - 2] is 'c' | 'g' | 's' | 't' | 'x' | 'h' | 'n' | 'l'
  if softens and pair[0] is 'i' | 'e' { return pair.starts_with("iety") or pair.starts_with("iat") }
  ["ia", "io", "iu", "ua", "uo", "eou", "iet", "ien", "uel", "uin"].any(it => pair.starts_with(it))
    and not pair.starts_with("iend")
}

fn has_silent_e(word: [u8]) -> Bool { word.ends_with("e") and not ends_in_sounded_liquid(word) }

// The l of "temple" and the r of "sceptre" make a syllable.
pub fn ends_in_sounded_liquid(word: [u8]) -> Bool {
  [.., before, 'l' | 'r', 'e'] = word else return false
  not is_plain_vowel(before) and before is not 'l' | 'r' | 'w' | 'y'
}

// Singers begin a syllable with a consonant if they can, and part two that don't go together.
fn break_between(word: [u8], from: Int, to: Int) -> Int {
  consonants = word[from..to]
  if consonants.starts_with("ck") { return from + 2 }
  if consonants.starts_with("x") { return from + 1 }
  if consonants.size <= 1 or stays_together(consonants) { return from }
  if to == word.size - 1 and ends_in_sounded_liquid(word) { return to - 2 }
  for at in from + 1..to - 1 {
    if is_onset(word[at..to]) { return at }
  }

  to - 1
}

fn stays_together(consonants: [u8]) -> Bool {
  one_sound.any(it => it.bytes == consonants) or blends.any(it => it.bytes == consonants)
}

fn is_onset(consonants: [u8]) -> Bool {
  consonants.size == 1 or stays_together(consonants) or s_blends.any(it => it.bytes == consonants)
}
