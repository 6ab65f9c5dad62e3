import ./layout { Axis, SampleBytes }
import ./specimen { Specimen }

type Small = Int where 0 <= it <= 7

data SmallAxis { volume: Small, brick: Small, border: Small }
  where volume > 0 and brick > 0 and border <= brick

fn SmallAxis.axis(self) -> Axis { Axis { volume: @volume, brick: @brick, border: @border } }

fn expect_exact_samples(x: SmallAxis, y: SmallAxis, z: SmallAxis, sample_bytes: SampleBytes) {
  layout = Layout { x: x.axis(), y: y.axis(), z: z.axis(), sample_bytes }
  whole = Specimen(
    [x.volume, y.volume, z.volume],
    [x.brick, y.brick, z.brick],
    [x.border, y.border, z.border],
    sample_bytes,
  )

  var samples = Samples()
  for at in whole.bricks() {
    samples.write(layout, Brick { x: at[0], y: at[1], z: at[2] }, whole.brick_bytes(at))
  }

  for at in whole.bricks() {
    expect samples.read_padded(layout, Brick { x: at[0], y: at[1], z: at[2] })
      == whole.padded_bytes(at)
  }
}

test "padded bricks match the whole volume, with 26 neighbors and uneven edges" {
  x = SmallAxis { volume: 7, brick: 3, border: 2 }
  y = SmallAxis { volume: 5, brick: 2, border: 2 }
  z = SmallAxis { volume: 6, brick: 2, border: 1 }
  expect_exact_samples(x, y, z, each(1, 3))
}

test "padded bricks match the whole volume in any small layout" (
  x: SmallAxis,
  y: SmallAxis,
  z: SmallAxis,
  sample_bytes: SampleBytes,
) {
  expect_exact_samples(x, y, z, sample_bytes)
}
