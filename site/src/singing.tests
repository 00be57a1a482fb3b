import ./lyrics { Lyrics }
import ./tones

test "stresses are longer, a comma takes a breath, and the last pitch is held" {
  spoken = pointing.speak(Lyrics("Glory, to God"))[0]
  heard = sounds(pointing.point(spoken, tones.built_in[0]), tones.built_in[0])
  expect heard.map(it => it.at) == [0, 1, 2, 3, 3]
  expect heard.map(it => it.frequency.to_fixed(0)) == ["523", "494", "523", "440", "392"]
  expect heard.map(it => it.length.ms()) == [330, 240, 240, 330, 650]
  expect heard.map(it => it.rest.ms()) == [0, 140, 0, 0, 550]
}
