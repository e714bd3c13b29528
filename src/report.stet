// Lays out the results as text.
import big { Integer }
import unicode
import ./judge { Judgement, Section }
import ./reduce { BucketCount, Method }
import ./root { Root }
import ./samples { Sample, SampleSize }
import ./speed { Speed }
import ./spread { Spread }
import ./verdicts { Advice, DistinctCount, JudgedRow }

pub data TimedRow { method: Method, speed: Speed, spread: Spread }

// A heading and a table, for one bucket count.
pub fn timed_table(sample: Sample, count: BucketCount, rows: [TimedRow]) -> Text {
  header: List<Text> = ["method", "ns/hash", "noise", "min", "max", "empty", "std dev"]
  alignments = List<unicode.Align>.filled_by(header.size, i => if i == 0 { :left } else { :right })
  body = rows.map(row => timed_cells(sample, count, row))
  heading(sample, count) + unicode.format_table([header] + body, alignments)
}

fn heading(sample: Sample, count: BucketCount) -> Text {
  sizes = "{sample.size().with_noun("hash", "hashes")} in {count.with_noun("bucket")}"
  mean = exact_figure(spread.mean_load(sample, count))
  deviation = exact_figure(spread.random_deviation(sample, count))
  "{sizes}: mean {mean}, std dev {deviation} if random\n"
}

fn timed_cells(sample: Sample, count: BucketCount, row: TimedRow) -> List<Text> {
  [
    row.method.label,
    figure(row.speed.nanoseconds),
    "{(100.0 * row.speed.noise).to_fixed(0)}%",
    row.spread.min_load.with_commas(),
    row.spread.max_load.with_commas(),
    row.spread.empty_buckets.with_commas(),
    exact_figure(row.spread.deviation(sample, count)),
  ]
}

// All that --judge prints.
pub fn judgement(size: SampleSize, found: Judgement) -> Text {
  sizes = "{size.with_noun("hash", "hashes")}, {found.distinct.with_commas()} distinct"
  sections = found.sections.map(each => judged_section(found.distinct, each))
  "{sizes}, stuck bits 0x{found.stuck_bits.hex(8)}\n\n{sections.join("\n")}"
}

fn judged_section(distinct: DistinctCount, judged: Section) -> Text {
  header: List<Text> = ["method", "pairs", "max", "probes", "verdict"]
  body = judged.rows.map(row => judged_cells(distinct, row))
  "{judged.count.with_noun("bucket")}: limit {judged.bounds.limit.with_commas()} pairs\n"
    + unicode.format_table([header] + body, [:left, :right, :right, :right, :left])
    + advice_line(judged.advice)
}

fn judged_cells(distinct: DistinctCount, row: JudgedRow) -> List<Text> {
  // With all 2^32 hashes in one bucket, this sum doesn't fit in an Int.
  all_probes = Integer.from_int(row.pairs).add_int(distinct)
  [
    row.method.label,
    row.pairs.with_commas(),
    row.max_load.with_commas(),
    exact_figure(Root { square: all_probes.pow(2), divisor: distinct }),
    row.verdict.name,
  ]
}

fn advice_line(advice: Advice) -> Text {
  match advice {
    :use(method) => "use {method.label}\n"
    :least_skewed(method) => "none is fair, {method.label} is the least skewed\n"
    :too_few => "too few hashes or buckets to judge\n"
  }
}

// Shows at least three significant digits, so that a small number never reads as zero.
fn figure(number: F64) -> Text {
  if number == 0.0 { return "0" }
  var places = 0
  while number * F64(10).powi(places) < 100.0 { places += 1 }
  number.to_fixed(places).with_commas()
}

// Shows as many digits as `figure` does.
fn exact_figure(number: Root) -> Text {
  if number.square.is_zero() { return "0" }
  var places: Size = 0
  while number.is_below(100, places) { places += 1 }
  number.to_fixed(places).with_commas()
}
