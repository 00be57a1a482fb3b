# Reviews

## 2027-01-09, at 46d11ee

Tried in Chromium, on the built page:

- The ticket's seven cases, which all hold, and some thirty odd texts: wrapped rows, stray signs,
  cues, directions, kinds of space, typed accents and other alphabets.
- 250 random texts with random clicks and tunes, reading the accents, lead-ins, flags and counts back
  from the sheet, and some 16,000 spellings. No proved rule failed, and nothing panicked.
- Over a thousand random edits to Psalms 23, 136 and 150, against a model of where each correction
  belongs. Moving, adding and deleting whole verses lost none.
- Undo, reloads, two tabs, full and damaged storage, a psalm that the last version saved, a tab of
  that version left open, dragging notes, editing during Listen, the print styles, and 1,000 verses.
  No sound was heard, and nothing was put on paper.

### Bugs

**1. A correction is lost when its word is deleted a key at a time and put back in the same place.**
With Tone VIII, type "Be ye sure that the Lord he is God : it is he that hath made us."

- Click "us", which takes the accent. Put the cursor before "made", press Delete eight times, and type
  "made us." again.
- Or click "made", which moves the accent to "that". Press Backspace eight times from the row's end,
  and paste "made us."

The words are just as they were, so the correction should be back. README.md says that it "comes back
if its word is retyped or pasted between the same neighbors", and no repeat leaves any doubt here.
Both times it was gone, with no warning, and the accent was on "made" again, also after a reload. It
does come back after Backspace and typing, or after deleting a selection and pasting.

**2. Putting braces round a word loses the next word's correction, if the row has a later direction.**
Type "Cantor Thou art God : and I will thank thee {Selah}", and click "Thou". Type "{" before "Cantor",
and then "}" after it. "Thou" wasn't touched, so it should still be corrected: README.md says that a
correction "survives typing and deleting around it, a key at a time". It went back to its estimate,
with no warning. Without the "{Selah}", the same keys keep it.

### For the owner to decide

Each of these was seen. The first four are gaps that README.md names.

- **Ctrl+Z in the box of words can move or lose a correction where a phrase repeats,** though the
  words come back exactly. In "Praise him upon the well-tuned cymbals : praise him upon the loud
  cymbals.", click the second "him", select from the first "upon" to the last "cymbals", delete, and
  press Ctrl+Z. The *first* "him" is now the corrected one. In Psalm 136, deleting a verse with a
  corrected refrain and then another verse, and pressing Ctrl+Z twice, loses that correction.
- **Digits that start a line aren't sung, and nothing warns of it,** as in "40 years long". A
  lectionary's "1b be glad" is verse 1 with a sung "b", which takes a lead-in note, and so hides the
  flag that "be glad" should have.
- **"The Lord is King {Selah}: let the earth rejoice" is parted at its colon,** with no warning.
- **There's no backup.** If the saved text is damaged, every psalm gives way to the samples, and
  nothing on the page brings them back.
- **A Prayer Book verse that's pasted with a line break in it sings the second half twice.** "2 He
  shall feed me in a green pasture : and lead me / forth beside the waters of comfort." has an ending
  at "lead" and another at "comfort". Only a line that's also too short is flagged.
- **In Notes, the rest of a line that wraps has no clef or B flat.** With Tone I at medium print, "Yea,
  though I walk through the valley of the shadow of death, I will fear no evil :" puts "fear" on a
  new staff, where its B flat looks like a B natural.
- **A change in another tab clears Undo,** even if it's to another psalm. README.md says that Undo
  lasts "until you reload or open another psalm", and it's the only way back from "Go back to the
  estimates", which doesn't ask first.
- **A flex doesn't dip if the first half recites on middle C.** Its line has no red bar, though the key
  says "Dip to C".
- **Two things in pasted text are misread with no warning.** The "ﬁ" of a PDF gives "sacriﬁce" and
  "gloriﬁed" two syllables each, and a raised number such as "²" doesn't start a verse.
