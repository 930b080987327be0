// Checks the joins between the user's words and the package's, in every kind of sentence.
import narrate { Options, Point, Unit, Wording }

// Describes every series of up to three points from a few values, with room for everything.
fn every_sentence(options: Options, label: Str) -> List<Text> {
  choices: List<F64?> = [none, 0.0, 1.0, 1.01, 2.0]
  roomy = Options { ..options, max_sentences: 9 }
  var texts = List<Text>()
  for size in 0..=3 {
    for code in 0..choices.size.pow(size) {
      values = List.filled_by(size, at => choices[code / choices.size.pow(at) % choices.size])
      described = narrate.describe(values.map(value => Point { label, value }), roomy)
      texts.append(described.sentences.map(sentence => sentence.text))
    }
  }

  texts
}

test "each sentence ends in one period, whichever words are abbreviated" {
  options = Options {
    wording: Wording { subject: each("rain", "rain in the U.S.", "U.S. rain") },
    unit: Unit { suffix: each("", " ins."), singular_suffix: each(" inch", " in.") },
  }

  for text in every_sentence(options, label: each("noon", "5 p.m.")) {
    expect text.ends_with(".") and not text.contains("..")
  }
}
