// The report's figures, against what algebra gives for sequences of any length.
import big { Integer }
import sim
import ./inputs { any_up_to }
import ./reduce { BucketCount, hash_space }
import ./report
import ./samples { Sample, SampleSize }
import ./speed { Speed }
import ./survey

fn product(a: Int, b: Int) -> Integer { Integer.from_int(a).mul_int(b) }

// The figure has to be the nearest to √square / count, and show three digits of it. A tie goes up.
fn expect_figure(figure: Str, square: Integer, count: BucketCount) {
  if square.is_zero() {
    expect figure == "0"
    return
  }

  digits = Integer.parse_decimal(figure.replace(",", "").replace(".", "")) else panic("{figure}")
  scale = 10.pow(figure.cut('.').1?.size else 0)
  target = square.mul(product(scale, scale)).mul_int(4)
  edge = digits.mul_int(2).sub_int(1).mul_int(count)
  next_edge = edge.add_int(2 * count)
  expect edge.mul(edge).compare(target) <= 0 and target.compare(next_edge.mul(next_edge)) < 0
  expect digits.compare(Integer.from_int(100)) >= 0
  expect scale == 1 or digits.compare(Integer.from_int(1000)) <= 0
}

// Modulo's deviation has to be √square / count.
fn expect_figures(size: SampleSize, step: u32, count: BucketCount, square: Integer) {
  sample = Sample.sequence(size, step)
  spread = survey.run(sample, [count], 1).get(:modulo, count)
  row = report.TimedRow { method: :modulo, speed: Speed { nanoseconds: 1.0, noise: 0.0 }, spread }
  words = report.timed_table(sample, count, [row]).words().list()
  expect_figure(words[6].trim_suffix(","), product(size, size), count)
  expect_figure(words[9], product(size, count - 1), count)
  expect_figure(words[words.size - 1], square, count)
}

test "the figures are right if one bucket gets every hash" (_run: u64) {
  (size, count) = (any_up_to(Int.max_value(), 63), any_up_to(hash_space))
  expect_figures(size, 0, count, product(size, size).mul_int(count - 1))
}

test "the figures are right if the hashes are dealt out in turn" (_run: u64) {
  (size, count) = (any_up_to(Int.max_value(), 63), 1 << Sim.below(33))
  expect_figures(size, 1, count, product(size % count, count - size % count))
}

test "the figures are right at the limits, and at ties" {
  size = each(1, 2, 3, 201, 2015, 99_950, Int.max_value())
  count = each(1, 2, 100, 160, 200, hash_space - 1, hash_space)
  expect_figures(size, 0, count, product(size, size).mul_int(count - 1))
}
