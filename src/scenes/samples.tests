// The glossaries, kanji and vocabulary lines that scenes on several subjects use.
import json
import ../glossaries { Entry }
import ../japanese { Reading, Spelling }

pub const usual_glossary = `[{"word":"山","readings":["やま"]},{"word":"湖","readings":["みずうみ"]},{"word":"今日","readings":["きょう","こんにち"]},{"word":"生","followed_by":"き","readings":["い"]}]`

// A glossary that has one reading for each of these words.
pub fn glossary_of(readings: [(Spelling, Reading)]) -> Text {
  json.encode(readings.map(((word, reading)) => Entry { word, readings: [reading] }))
}

pub const first_grade_kanji = "毎日生今学校三角"

pub const house_lines = [
  `{"word":"今日","reading":"きょう","known_from":3}`,
  `{"word":"一日","reading":"ついたち","known_from":4}`,
  `{"word":"角","reading":"つの","known_from":3}`,
  `{"word":"友達","reading":"ともだち","known_from":2}`,
  `{"word":"〆切","reading":"しめきり"}`,
]

pub const today_line = `{"word":"今日","reading":"きょう"}`
