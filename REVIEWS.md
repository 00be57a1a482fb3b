# Reviews

## 2027-01-09, at 46d11ee

Tried in Chromium, on the built page:

- The ticket's seven cases, which all hold, and some thirty odd texts: wrapped rows, stray signs,
  cues, directions, kinds of space, typed accents and other alphabets.
- 250 random texts with random clicks and tunes, reading the accents, lead-ins, flags and counts back
  from the sheet, and some 16,000 spellings. No proved rule failed, and nothing panicked.
- Over a thousand random edits to Psalms 23, 136 and 150, against a model of where each correction
  belongs. Moving, adding and deleting whole verses lost none.
- Undo, reloads, two tabs, full and damaged storage, a psalm that the last version saved, a tab of
  that version left open, dragging notes, editing during Listen, the print styles, and 1,000 verses.
  No sound was heard, and nothing was put on paper.

### Bugs

**1. A correction is lost when its word is deleted a key at a time and put back in the same place.**
With Tone VIII, type "Be ye sure that the Lord he is God : it is he that hath made us."

- Click "us", which takes the accent. Put the cursor before "made", press Delete eight times, and type
  "made us." again.
- Or click "made", which moves the accent to "that". Press Backspace eight times from the row's end,
  and paste "made us."

The words are just as they were, so the correction should be back. README.md says that it "comes back
if its word is retyped or pasted between the same neighbors", and no repeat leaves any doubt here.
Both times it was gone, with no warning, and the accent was on "made" again, also after a reload. It
does come back after Backspace and typing, or after deleting a selection and pasting.

**2. Putting braces round a word loses the next word's correction, if the row has a later direction.**
Type "Cantor Thou art God : and I will thank thee {Selah}", and click "Thou". Type "{" before "Cantor",
and then "}" after it. "Thou" wasn't touched, so it should still be corrected: README.md says that a
correction "survives typing and deleting around it, a key at a time". It went back to its estimate,
with no warning. Without the "{Selah}", the same keys keep it.

### For the owner to decide

Each of these was seen. The first four are gaps that README.md names.

- **Ctrl+Z in the box of words can move or lose a correction where a phrase repeats,** though the
  words come back exactly. In "Praise him upon the well-tuned cymbals : praise him upon the loud
  cymbals.", click the second "him", select from the first "upon" to the last "cymbals", delete, and
  press Ctrl+Z. The *first* "him" is now the corrected one. In Psalm 136, deleting a verse with a
  corrected refrain and then another verse, and pressing Ctrl+Z twice, loses that correction.
- **Digits that start a line aren't sung, and nothing warns of it,** as in "40 years long". A
  lectionary's "1b be glad" is verse 1 with a sung "b", which takes a lead-in note, and so hides the
  flag that "be glad" should have.
- **"The Lord is King {Selah}: let the earth rejoice" is parted at its colon,** with no warning.
- **There's no backup.** If the saved text is damaged, every psalm gives way to the samples, and
  nothing on the page brings them back.
- **A Prayer Book verse that's pasted with a line break in it sings the second half twice.** "2 He
  shall feed me in a green pasture : and lead me / forth beside the waters of comfort." has an ending
  at "lead" and another at "comfort". Only a line that's also too short is flagged.
- **In Notes, the rest of a line that wraps has no clef or B flat.** With Tone I at medium print, "Yea,
  though I walk through the valley of the shadow of death, I will fear no evil :" puts "fear" on a
  new staff, where its B flat looks like a B natural.
- **A change in another tab clears Undo,** even if it's to another psalm. README.md says that Undo
  lasts "until you reload or open another psalm", and it's the only way back from "Go back to the
  estimates", which doesn't ask first.
- **A flex doesn't dip if the first half recites on middle C.** Its line has no red bar, though the key
  says "Dip to C".
- **Two things in pasted text are misread with no warning.** The "ﬁ" of a PDF gives "sacriﬁce" and
  "gloriﬁed" two syllables each, and a raised number such as "²" doesn't start a verse.

## 2027-01-09, second review, at 61d7d57

The code is the same as in the review above, so this looked elsewhere. Tried in Chromium, on the built
page:

- The page's Undo and Redo mixed with the browser's own, from the box, the title, a syllable and a
  dialog, and in 40 random runs. Pasting each sample psalm over the others, with every syllable
  corrected.
- Printing to PDF: Notes from dark mode, and three pages of large print with responses. No verse was
  split or cut off, and no underline or blue was printed.
- The pitches that Listen asks the browser for, with Tone I, a flex and a repeat. They match the sheet.
- 77 random psalms with cues, directions and colons, corrected in the build from before there were
  cues (31bca40) and opened in this one. Each kept its words and corrections.
- The largest tune, dragging by touch, a phone's width, sharing and deleting tunes of one's own,
  dividing a corrected word, typing "è" with a dead key, a list of 150 psalms, and going Back to the
  page after another tab had changed the psalter.

### Bugs

**1. After the page's Undo, Ctrl+Z in the box adds a second copy of the words that were restored.**
In the sample Psalm 23, select the last row, "and I will dwell in the house of the Lord for ever.",
and press Backspace. Press Undo in the top bar, which brings it back. Click in the box of words, and
press Ctrl+Z.

The deletion has already been undone, so the words should stay as they are, or go back to something
that she had before. Instead the row became "and I will dwell in the house of the Lord for ever.and I
will dwell in the house of the Lord for ever.", which she never typed. It was marked on the sheet with
no warning, and was still there after a reload.

The same happens with Ctrl+Z in the title, and with one Ctrl+Z too many after some later typing. If the
whole psalm was selected and deleted, the whole psalm is doubled. Deleting a row from the middle
didn't do it. The page's Undo takes the copy away, if she notices in time.

**2. Pasting other words over a verse gives its correction to one of them, and Ctrl+Z then loses it.**
With Tone VIII, type "For thou art with me : thy rod and thy staff they comfort me.", and click the
first "me", which takes the accent. Select it all, and paste "Have mercy upon me : for I am weak."

- She has corrected nothing in the new verse, so it should have its estimates. But its "me" was
  corrected, in blue, and had the accent.
- Now press Ctrl+Z in the box. The first verse is back exactly, so its correction should be too:
  README.md says that one "comes back if its word is retyped or pasted between the same neighbors", and
  "with me" isn't repeated. It was gone, with no warning, and the accent was on "with". The page's
  Undo can still reach it, until a reload.

Whole psalms do it too, as when she makes a copy to keep its tune and pastes the next psalm in. With
every syllable of Psalm 23 corrected, Psalm 121 pasted over it took 13 corrections, and Ctrl+Z didn't
give 4 of them back. One can also come back on the wrong word. Click only the last "Lord" of Psalm 23,
paste Psalm 100 over it and press Ctrl+Z, and the "Lord" of verse 1 is the corrected one.

### For the owner to decide

Each of these was seen. The first two are in parts that README.md calls estimated or only tested.

- **A line that ends in a word such as "testimonies" has its accent on the last syllable:**
  "testimo**nies**", "taberna**cle**", "sanctua**ry**" and "amia**ble**". The page stresses their first
  syllables rightly, and adds this stress as well. Typing "sánctuary" doesn't help, though a click does.
- **In a psalm with typed signs and no verse numbers, a verse's last line can be sung as the next
  verse's flex.** In "Happy are they who have not walked in the counsel of the wicked, * / nor lingered
  in the way of sinners, / nor sat in the seats of the scornful! / Their delight is in the law of the
  Lord, * / and they meditate on his law day and night.", the tune ends at "sinners", and "scornful!"
  gets a † and runs on into the next verse. Nothing warns of it.
- **Pressing Enter twice on the count of short lines changes a stress.** The first press moves the focus
  to the flagged line's first syllable, and the second flips it, where she meant to go to the next line.
- **Two different tunes can have one name.** Use your own "St Mary" in two psalms, and move a note in
  one. The other keeps the old notes, and both are listed as "St Mary". Only a built-in tune's name
  gains ", altered".
- **An apostrophe that curls the wrong way parts its word,** with no warning. "We are the Lord‘s" has
  its accent on an "s" that's sung by itself.
