// Psalms to start from, in the King James Version.
import ./lyrics { Lyrics }
import ./psalter { Psalm, Psalter }
import ./tones

const psalm_23 = """
  1 The Lord is my shepherd;
  I shall not want.
  2 He maketh me to lie down in green pastures:
  he leadeth me beside the still waters.
  3 He restoreth my soul:
  he leadeth me in the paths of righteousness for his name’s sake.

  4 Yea, though I walk through the valley of the shadow of death,
  I will fear no evil:
  for thou art with me;
  thy rod and thy staff they comfort me.

  5 Thou preparest a table before me in the presence of mine enemies:
  thou anointest my head with oil; my cup runneth over.
  6 Surely goodness and mercy shall follow me all the days of my life:
  and I will dwell in the house of the Lord for ever.
  """

const psalm_100 = """
  1 Make a joyful noise unto the Lord,
  all ye lands.
  2 Serve the Lord with gladness:
  come before his presence with singing.

  3 Know ye that the Lord he is God:
  it is he that hath made us, and not we ourselves;
  we are his people, and the sheep of his pasture.

  4 Enter into his gates with thanksgiving, and into his courts with praise:
  be thankful unto him, and bless his name.
  5 For the Lord is good; his mercy is everlasting;
  and his truth endureth to all generations.
  """

const psalm_121 = """
  1 I will lift up mine eyes unto the hills,
  from whence cometh my help.
  2 My help cometh from the Lord,
  which made heaven and earth.

  3 He will not suffer thy foot to be moved:
  he that keepeth thee will not slumber.
  4 Behold, he that keepeth Israel
  shall neither slumber nor sleep.

  5 The Lord is thy keeper:
  the Lord is thy shade upon thy right hand.
  6 The sun shall not smite thee by day,
  nor the moon by night.

  7 The Lord shall preserve thee from all evil:
  he shall preserve thy soul.
  8 The Lord shall preserve thy going out and thy coming in
  from this time forth, and even for evermore.
  """

pub fn first_psalter() -> Psalter {
  var book = Psalter(sample("Psalm 23", psalm_23, "Tone VIII"))
  _ = book.add(sample("Psalm 100", psalm_100, "Tone V"))
  _ = book.add(sample("Psalm 121", psalm_121, "Tone I"))
  book
}

fn sample(title: Str, words: Str, tone: Str) -> Psalm {
  tune = tones.built_in.first_where(it => it.name == tone) else panic("no such tone")
  Psalm { title, lyrics: Lyrics(words), tune }
}
