// How the meal's coldest and hottest morsels have changed over time, for the chart.
import ../rules/morsel { Temperature }

const most_samples = 160

pub data Sample { seconds: Int, coldest: Temperature, hottest: Temperature }

// `gap` is the fewest seconds between samples.
pub type History { pub readonly samples: List<Sample> = [], gap: Int = 4 }
  // However long the oven is left on, the history stays small.
  claim @samples.size <= most_samples

pub fn History.new() -> History { History {} }

pub fn History.record(edit self, sample: Sample) {
  // If the clock has gone back, this is a new dinner.
  if @samples.last() is some(last) {
    if sample.seconds < last.seconds {
      self = History {}
    } else if sample.seconds < last.seconds + @gap {
      return
    }
  }

  if @samples.size == most_samples {
    @samples = List.filled_by(most_samples / 2, k => @samples[k * 2])
    @gap *= 2
  }

  @samples.push(sample)
}

test "a long history is thinned, and a new dinner starts another" {
  var history = History()
  for seconds in 0..=640 { history.record(Sample { seconds, coldest: 0, hottest: 0 }) }
  expect history.samples.map(it => it.seconds) == List.filled_by(81, k => k * 8)

  history.record(Sample { seconds: 0, coldest: -180, hottest: -180 })
  expect history.samples == [Sample { seconds: 0, coldest: -180, hottest: -180 }]
}
