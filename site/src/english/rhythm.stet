// Estimates which words of one syllable are stressed, which depends on their neighbors in the line.

// A stress is in doubt if its syllable is a whole word, with no typed accent.
pub type Stress = settled | in_doubt(word: Text)

// One syllable of a line. `is_stressed` is what it would be by itself.
pub data Step { stress: Stress, is_stressed: Bool, is_before_pause: Bool }

fn Step.is_one_of(self, words: Set<Text>) -> Bool { @stress is :in_doubt(word) and words.has(word) }

fn word_set(words: Str) -> Set<Text> { Set.of(words.words().list().map(word => Text(word))) }

// The last few are endings, which stand alone after a typed hyphen.
const never_stressed = word_set(
  "a an the and or nor but as than if o oh my thy his its our your their ed eth est ing ness ly ful er es"
)

const prepositions = word_set("at by for from in of on to with")
const objects = word_set("me him her us them it thee you")

// These take a stress only when there's none nearby.
const light_words = word_set(
  "i thou he she we ye they who whom whose which that when there then so not mine thine am art is are was wast were be been has hast hath have had do does dost doth did didst can canst could may might must shall shalt should will wilt would let through like up yet"
)

// These keep their stress even beside another.
const holy_names = word_set("god lord christ god's lord's")

pub fn stresses(steps: [Step]) -> List<Bool> {
  // A longer word keeps its own stresses, and gains none, wherever it stands in the line.
  claim result.size == steps.size
  claim every at, step in steps {
    if step.stress is :settled { result[at] == step.is_stressed }
  }

  var found = steps.map(step => step.is_stressed and not step.is_small())
  soften_clashes(edit found, steps)
  firm_ending(edit found, steps)
  fill_gaps(edit found, steps)
  found
}

spec fn leaves_longer_words(before: [Bool], after: [Bool], steps: [Step]) -> Bool {
  every at, step in steps {
    if step.stress is :settled { after.get(at) == before.get(at) }
  }
}

fn Step.is_small(self) -> Bool {
  :in_doubt(word) = @stress else return false
  never_stressed.has(word) or prepositions.has(word) or objects.has(word) or light_words.has(word)
}

// A word gives way between two stresses, as "still" does in "beside the still waters".
fn soften_clashes(edit found: [Bool], steps: [Step]) {
  claim leaves_longer_words(old found, found, steps)

  for at in reverse 1..max(steps.size - 1, 1) {
    step = steps[at]
    if step.stress is :settled or step.is_before_pause or step.is_one_of(holy_names) { continue }
    if found[at + 1] and found[max(at - 2, 0)..at].has(true) { found[at] = false }
  }
}

// A line seldom trails off in more than two weak syllables, unless a long word ends it.
fn firm_ending(edit found: [Bool], steps: [Step]) {
  claim leaves_longer_words(old found, found, steps)

  last = steps.last() else return
  if last.stress is :settled { return }
  end = steps.size - 1
  weak_run = end - (found.find_last_where(is_stressed => is_stressed) else -3)
  if last.is_one_of(light_words) and weak_run >= 2 {
    found[end] = true
  } else if weak_run >= 3 {
    leans_back = end > 0 and last.is_one_of(objects) and steps[end - 1].is_one_of(prepositions)
    found[end - Int(leans_back)] = true
  }
}

// A light word is stressed in the middle of three weak syllables, as in "for THOU art with me".
fn fill_gaps(edit found: [Bool], steps: [Step]) {
  claim leaves_longer_words(old found, found, steps)

  for at in reverse 1..max(steps.size - 2, 1) {
    if steps[at].is_one_of(light_words) and not found[at - 1..at + 2].has(true) { found[at] = true }
  }
}
