// Times a day's work on ten roofs of 320 by 200 points. Each is read, packed, saved and loaded, and
// then a panel is dragged around it. The checksums cover the saved bytes and every total.
//
//   day survey FOLDER   writes the ten roofs' masks, which takes a while
//   day run FOLDER      times the work

import io
import random
import shademask { MonthlyTotals, Panel, Point, Roof, SkyMasks, SunTable, pack }
import ./sample_roof { Scene, Sky, roof_depth, roof_width }

const roofs = 10
const points_per_meter = 20
const width = roof_width * points_per_meter
const height = roof_depth * points_per_meter
const panel_width = 20
const panel_height = 34

type Stage = read | pack | save | load | panels | angled

// The time that each stage has taken so far.
type Stopwatch { last: MonotonicTime, spent: List<Duration> }

fn main() -> u8 {
  match Env.args() {
    ["survey", folder] => survey("{folder}")
    ["run", folder] => run("{folder}")
    else => {
      Log.line("usage: day survey|run FOLDER")
      return 2
    }
  }

  0
}

// Half of the roofs have 577 directions, and half have 2,305.
fn survey(folder: Path) {
  io.make_folders(folder)
  for roof in 0..roofs {
    sky = Sky.new(if roof < roofs / 2 { 2 } else { 4 })
    io.save("{folder}/{roof}.masks", sky.survey_bytes(Scene.random(roof), points_per_meter))
  }
}

fn run(folder: Path) {
  tables = [Sky.new(2).sun_table(), Sky.new(4).sun_table()]
  var watch = Stopwatch { last: Clock.monotonic(), spent: Stage.all.map(_ => 0s) }
  for number in 0..roofs {
    saved = pack_file("{folder}/{number}.masks", tables[number / (roofs / 2)], edit watch)
    roof = Roof.from_bytes(saved, :indexed)
    watch.charge(:load)
    dragged = drag(roof, number)
    watch.charge(:panels)
    angled = drag_at_an_angle(roof, number)
    watch.charge(:angled)
    Console.print(
      "roof {number}: {roof.shared_mask_count()} shared, {roof.correction_count()} corrections, "
        + "{saved.size} bytes saved, checksums {saved.last_items(4).load_le32(0)} {dragged} {angled}"
    )
  }

  times = Stage.all.map(stage => "{stage.name} {watch.spent[Int(stage)].micros()}")
  Log.line("microseconds: {times.join(", ")}, in all {watch.spent.sum(time => time.micros())}")
}

fn pack_file(file: Path, sun: SunTable, edit watch: Stopwatch) -> List<u8> {
  packed = pack(read_masks(file, sun, edit watch), sun, :basis_points(100))
  watch.charge(:pack)
  saved = packed.to_bytes()
  watch.charge(:save)
  saved
}

// The time that it takes to read the file isn't counted.
fn read_masks(file: Path, sun: SunTable, edit watch: Stopwatch) -> SkyMasks {
  bytes = io.read(file)
  watch.last = Clock.monotonic()
  masks = SkyMasks.from_bytes(width, height, sun.directions(), bytes)
  watch.charge(:read)
  masks
}

fn drag(roof: Roof, seed: Int) -> Int {
  var checksum = 0, finger = Finger.new(seed, width - panel_width, height - panel_height)
  for _ in 0..50_000 {
    (x, y) = finger.next()
    panel = Panel { x, y, width: panel_width, height: panel_height }
    checksum = mix(mix(checksum, roof.panel_total(panel)), roof.panel_shading_loss(panel))
  }

  checksum
}

fn drag_at_an_angle(roof: Roof, seed: Int) -> Int {
  shape = turned_panel(F64(10 + 7 * seed).to_radians())
  var points = copy shape, checksum = 0
  var finger = Finger.new(seed, width - 2 * reach, height - 2 * reach)
  for _ in 0..5_000 {
    (x, y) = finger.next()
    for i, edit point in points { point = Point { x: shape[i].x + x, y: shape[i].y + y } }
    checksum = mix(checksum, roof.points_total(points))
  }

  checksum
}

// No point of a panel is this far from its middle.
const reach = 21

// Returns the points under a panel whose middle is at (reach, reach), row by row.
fn turned_panel(angle: F64) -> List<Point> {
  var points = List<Point>()
  for y in 0..2 * reach {
    for x in 0..2 * reach {
      (east, south) = (F64(x - reach) + 0.5, F64(y - reach) + 0.5)
      across = east * angle.cos() + south * angle.sin()
      along = south * angle.cos() - east * angle.sin()
      if across.abs() < F64(panel_width) / 2.0 and along.abs() < F64(panel_height) / 2.0 {
        points.push(Point { x, y })
      }
    }
  }

  points
}

// Moves a step at a time toward one goal after another.
type Finger { rng: random.Rng, last: Point, place: Point, goal: Point }

fn Finger.new(seed: Int, last_x: Int, last_y: Int) -> Finger {
  corner = Point { x: 0, y: 0 }
  Finger {
    rng: random.new(seed),
    last: Point { x: last_x, y: last_y },
    place: corner,
    goal: corner,
  }
}

fn Finger.next(edit self) -> (Int, Int) {
  if @place == @goal {
    @goal = Point { x: @rng.between(0, @last.x), y: @rng.between(0, @last.y) }
  }

  @place.x += (@goal.x - @place.x).sign()
  @place.y += (@goal.y - @place.y).sign()
  (@place.x, @place.y)
}

fn mix(checksum: Int, totals: MonthlyTotals) -> Int {
  var sum = 0
  for month, total in totals { sum = sum +% (total <<% month) }
  checksum *% 31 +% sum
}

fn Stopwatch.charge(edit self, stage: Stage) {
  now = Clock.monotonic()
  @spent[Int(stage)] += now - @last
  @last = now
}
