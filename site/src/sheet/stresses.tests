import test_tabs { css }
import ../helpers { accented, click_syllable, corrected, open_with_pasted, stressed }

with test_tabs

test "a long word that ends a line is accented on its own stress" {
  sanctuary = each("sanctuary", "sánctuary")
  tab = open_with_pasted(
    "O praise God in his {sanctuary} : I will keep thy testimonies.\nWho shall dwell in thy tabernacle? : deliver me from mine adversaries."
  )
  expect accented(tab).map(it => it.replace("á", "a")) == ["sanc", "tes", "tab", "ad"]
  expect not stressed(tab).any(it => it is "ry" | "nies" | "cle" | "ries")
  tab.click(css(".syllable", text: "mo"))
  expect accented(tab)[1] == "mo"
}

test "a line that ends in small words still finds a stress among them" {
  expect accented(open_with_pasted("Have mercy upon me : for I am weak.")) == ["on", "weak"]
}

test "a word that's typed in its syllables has that word's stresses, and shows its hyphens" {
  tab = open_with_pasted(
    "The Lord is my shep-herd : his mercy endureth for e-ver.\nThe God of my sal-va-tion : Lord, thou hast been our dwelling-place."
  )
  expect accented(tab) == ["shep", "e", "va", "place"]
  expect tab.texts(css("[id^='syllable-2-'] .text")).join(" ") == "The God of my sal- va- tion"
  click_syllable(tab, 0, 5)
  expect accented(tab)[0] == "herd" and corrected(tab) == ["herd"]
}

test "hyphens go by the count of syllables alone" {
  tab = open_with_pasted("Praise him upon the cymbals well-tuned : he is the God of my sal-vation.")
  expect accented(tab) == ["well", "va"]
  expect stressed(tab).has("sal") and not stressed(tab).has("tuned")
}
