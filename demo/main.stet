// A thousand readout computers answer one collector at the same instant. This runs that four
// times, to show what the limit on grants, the oldest message's share and the pace are for.
import incast { Network, Settings }
import unicode

const readouts = 1000
const collector = 0

// The calorimeter has far more to say than the others, and is the first to be heard.
const calorimeter = 1

fn reading(readout: Int) -> List<u8> {
  size = if readout == calorimeter { 2_000_000 } else { 1000 * (1 + readout * 37 % 200) }
  List.filled(size, u8(readout % 256))
}

// Returns a row of the table.
fn collect(title: Str, settings: Settings) -> List<Text> {
  var network = Network.new(readouts + 1, settings)
  for readout in 1..=readouts { _ = network.send(u32(readout), collector, reading(readout)) }

  var times = List<Duration>(), largest = 0s
  while network.next_delivery() is some(delivery) {
    times.push(delivery.time)
    if delivery.message.source == calorimeter { largest = delivery.time }
  }

  trimmed = network.trimmed_payloads()
  [title, ms(times[readouts / 2 - 1]), ms(largest), ms(times[readouts - 1]), trimmed.with_commas()]
}

fn ms(time: Duration) -> Text { "{(time.float_seconds() * 1000.0).to_fixed(2)} ms" }

fn main() {
  rows: List<List<Text>> = [
    ["", "half done", "largest done", "all done", "trimmed"],
    collect("the defaults", Settings {}),
    collect("no share for the oldest", Settings { oldest_every: Int.max_value() }),
    collect("100 grants at a time", Settings { grant_limit: 100 }),
    collect("1,000, paced at 100 Gb/s", Settings { grant_limit: 1000, pace: 100_000 }),
  ]

  Console.print("1,000 readouts send 102 MB through one 100 Gb/s port that queues 8 packets.\n")
  Console.print(unicode.format_table(rows, [:left, :right, :right, :right, :right]))
}
